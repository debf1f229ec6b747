.whole-cartoon { display: block; width: 100%; background: white; }
text { text-rendering: geometricPrecision; }
