[[51,177,51,190],[51,190,53,203],[53,203,56,216],[56,216,60,228],[60,228,65,240],[65,240,72,252],
[72,252,79,263],[79,263,87,273],[96,282,106,291],[106,291,117,298],[117,298,128,305],[128,305,140,310],
[140,310,153,315],[153,315,165,318],[179,321,189,326],[189,326,199,330],[245,276,255,271],[479,382,480,382],
[243,303,254,307],[259,353,261,353],[320,267,328,277],[315,257,321,246],[327,234,332,222],[332,222,335,209],
[335,209,338,196],[338,196,339,183],[339,170,339,183],[338,157,339,170],[335,144,338,157],[332,132,335,144],
[327,119,332,132],[318,401,349,387],[315,96,321,107],[307,86,315,96],[298,76,307,86],[288,67,298,76],
[278,59,288,67],[188,33,196,106],[255,46,267,52],[243,41,255,46],[231,37,243,41],[218,34,231,37],
[205,33,218,34],[192,33,205,33],[0,248,18,248],[165,36,178,33],[153,39,165,36],[140,43,153,39],
[128,49,140,43],[117,55,128,49],[106,63,117,55],[96,71,106,63],[87,81,96,71],[79,91,87,81],
[72,102,79,91],[65,113,72,102],[60,125,65,113],[56,138,60,125],[53,151,56,138],[241,99,268,53],
[51,164,51,177],[479,483,480,483],[469,478,479,483],[458,474,469,478],[448,471,458,474],[437,468,448,471],
[427,466,437,468],[417,464,427,466],[406,463,417,464],[396,462,406,463],[386,461,396,462],[376,461,386,461],
[343,475,347,468],[297,439,308,464],[298,474,307,471],[288,476,298,474],[278,479,288,476],[269,482,278,479],
[259,484,269,482],[250,487,259,484],[240,490,250,487],[230,493,240,490],[221,496,230,493],[211,499,221,496],
[202,502,211,499],[192,505,202,502],[182,507,192,505],[173,510,182,507],[163,512,173,510],[153,514,163,512],
[143,516,153,514],[134,517,143,516],[124,518,134,517],[114,519,124,518],[104,520,114,519],[94,520,104,520],
[84,520,94,520],[74,519,84,520],[63,518,74,519],[53,516,63,518],[43,514,53,516],[32,511,43,514],
[22,508,32,511],[11,504,22,508],[1,500,11,504],[0,499,1,500],[477,551,480,551],[463,550,477,551],
[450,549,463,550],[437,548,450,549],[424,548,437,548],[411,548,424,548],[399,548,411,548],[386,548,399,548],
[374,548,386,548],[361,548,374,548],[349,549,361,548],[337,549,349,549],[324,550,337,549],[312,550,324,550],
[300,551,312,550],[288,552,300,551],[276,553,288,552],[264,554,276,553],[252,555,264,554],[228,557,240,556],
[216,557,228,557],[204,558,216,557],[192,559,204,558],[180,560,192,559],[168,561,180,560],[156,561,168,561],
[143,562,156,561],[131,562,143,562],[119,563,131,562],[106,563,119,563],[94,563,106,563],[81,563,94,563],
[69,563,81,563],[56,562,69,563],[43,562,56,562],[30,561,43,562],[17,560,30,561],[3,559,17,560],
[0,558,3,559],[75,319,78,309],[78,299,78,309],[76,290,78,299],[0,164,51,164],[67,272,73,281],
[60,265,67,272],[51,259,60,265],[41,253,51,259],[30,250,41,253],[18,248,30,250],[18,248,35,275],
[35,275,52,301],[75,319,77,320],[28,306,45,311],[16,293,20,303],[14,282,16,293],[14,271,14,282],
[14,271,15,259],[15,259,18,248],[43,333,59,338],[55,350,62,344],[49,358,55,350],[45,367,49,358],
[42,377,45,367],[40,388,42,377],[40,388,40,399],[40,399,42,410],[42,410,61,386],[61,386,80,363],
[104,367,105,358],[102,376,104,367],[97,384,102,376],[91,392,97,384],[83,398,91,392],[74,403,83,398],
[64,407,74,403],[53,409,64,407],[42,410,53,409],[434,354,443,353],[425,355,431,347],[431,347,435,339],
[435,339,438,330],[438,330,439,321],[438,311,439,321],[435,301,438,311],[431,291,435,301],[426,281,431,291],
[419,272,426,281],[410,264,419,272],[409,290,410,264],[409,290,409,315],[408,340,409,315],[414,355,424,355],
[404,356,407,356],[381,338,385,346],[379,328,381,338],[321,246,322,243],[379,319,380,309],[380,309,383,299],
[383,299,387,290],[410,264,480,264],[394,280,401,272],[401,272,410,264],[471,39,480,45],[462,36,471,39],
[452,35,462,36],[442,36,452,35],[433,38,442,36],[423,43,433,38],[414,49,423,43],[406,56,414,49],
[399,65,406,56],[393,75,399,65],[388,87,393,75],[388,87,413,78],[413,78,438,70],[438,70,463,61],
[463,61,480,55],[477,82,480,78],[470,89,477,82],[462,94,470,89],[453,98,462,94],[443,100,453,98],
[432,101,443,100],[421,100,432,101],[410,97,421,100],[399,93,410,97],[388,87,399,93],[472,350,480,349],
[462,351,472,350],[453,352,462,351],[443,353,453,352],[425,355,434,354],[424,355,425,355],[407,356,408,340],
[407,356,414,355],[390,354,394,357],[394,357,404,356],[384,357,394,357],[373,357,384,357],[362,358,373,357],
[352,358,362,358],[341,358,352,358],[279,312,291,314],[307,381,309,385],[263,333,273,330],[75,286,96,282],
[194,345,207,347],[180,343,194,345],[166,340,180,343],[152,337,166,340],[137,334,152,337],[123,331,137,334],
[108,327,123,331],[92,324,108,327],[52,301,61,315],[61,315,75,319],[45,311,61,315],[20,303,28,306],
[11,301,20,303],[0,297,11,301],[0,319,9,323],[9,323,26,328],[26,328,43,333],[62,344,68,341],
[68,341,75,343],[59,338,68,341],[80,363,88,354],[103,350,106,351],[92,348,103,350],[90,347,92,348],
[106,351,121,355],[121,355,136,359],[136,359,150,362],[178,368,192,371],[192,371,205,373],[205,373,218,375],
[218,375,231,377],[231,377,244,379],[244,379,257,381],[257,381,269,382],[321,407,335,433],[332,360,346,383],
[349,387,360,387],[360,387,371,387],[371,387,381,387],[381,387,392,387],[392,387,402,387],[402,387,412,386],
[412,386,422,386],[422,386,431,385],[431,385,441,385],[441,385,451,384],[451,384,460,383],[460,383,469,383],
[469,383,479,382],[261,353,266,364],[269,382,273,382],[273,382,276,389],[266,364,273,382],[276,389,287,414],
[287,414,297,439],[307,471,312,470],[312,470,315,474],[308,464,312,470],[315,474,322,479],[322,479,330,481],
[330,481,337,479],[337,479,343,475],[347,464,356,463],[347,464,348,459],[347,464,347,468],[335,433,348,459],
[299,364,330,357],[151,294,193,264],[294,354,295,356],[282,325,290,320],[330,357,341,358],[330,357,332,360],
[346,383,349,387],[371,461,376,461],[364,464,371,461],[356,463,364,464],[146,143,153,138],[162,132,170,124],
[170,124,178,117],[178,117,187,111],[187,111,196,106],[196,106,207,103],[207,103,218,100],[218,100,229,99],
[229,99,241,99],[234,108,241,99],[229,118,234,108],[224,128,229,118],[220,139,224,128],[218,150,220,139],
[131,166,134,157],[103,160,125,154],[82,166,103,160],[82,166,112,177],[125,154,139,151],[139,151,140,149],
[134,157,139,151],[140,149,146,143],[161,135,162,132],[159,136,161,135],[153,138,159,136],[217,162,218,150],
[217,162,220,167],[220,167,223,179],[223,179,225,188],[274,260,282,253],[302,314,304,315],[290,320,298,315],
[279,327,280,328],[254,307,255,308],[279,327,282,325],[273,330,279,327],[253,335,255,338],[253,335,263,333],
[242,336,253,335],[223,294,232,299],[210,333,220,335],[199,330,210,333],[178,320,179,321],[165,318,178,320],
[169,314,178,320],[160,306,169,314],[153,297,160,306],[0,441,42,410],[140,275,146,287],[136,264,140,275],
[132,252,136,264],[129,239,132,252],[128,227,129,239],[126,214,128,227],[126,202,126,214],[112,177,127,183],
[127,183,128,177],[127,183,127,189],[128,177,131,166],[126,197,127,189],[126,197,126,202],[126,197,136,196],
[136,196,147,196],[147,196,158,198],[158,198,169,200],[169,200,180,204],[180,204,190,208],[196,209,202,203],
[236,336,242,336],[231,336,236,336],[236,336,240,314],[233,350,234,350],[234,350,246,352],[246,352,257,353],
[168,365,178,368],[164,365,168,365],[150,362,164,365],[88,354,92,348],[105,356,105,358],[103,350,105,356],
[89,275,96,282],[87,273,89,275],[82,321,92,324],[77,320,82,321],[79,344,90,347],[75,343,79,344],
[225,188,227,194],[227,194,230,194],[219,195,227,194],[210,198,219,195],[202,203,210,198],[190,208,195,211],
[195,211,196,209],[191,217,195,211],[188,225,191,217],[186,234,188,225],[186,234,186,244],[186,244,189,254],
[189,254,193,264],[193,264,199,274],[199,274,206,282],[221,284,233,280],[214,288,223,294],[240,314,242,303],
[242,303,243,303],[232,299,242,303],[255,308,266,310],[271,311,279,312],[266,310,271,311],[298,315,302,314],
[291,314,298,315],[304,315,317,316],[317,316,331,316],[331,316,344,316],[344,316,356,315],[349,306,356,315],
[342,297,349,306],[325,115,388,87],[328,277,335,287],[314,259,315,257],[314,259,320,267],[312,256,314,259],
[304,246,312,256],[288,227,296,236],[279,219,288,227],[270,211,279,219],[261,205,270,211],[251,200,261,205],
[241,196,251,200],[230,194,241,196],[296,236,304,246],[295,237,296,236],[289,245,295,237],[282,253,289,245],
[271,262,274,260],[265,266,271,262],[255,271,265,266],[241,277,245,276],[233,280,241,277],[211,286,214,288],
[206,282,211,286],[211,286,221,284],[228,350,233,350],[221,349,228,350],[220,335,221,335],[221,335,231,336],
[257,353,259,353],[255,338,261,353],[292,351,294,354],[280,328,292,351],[385,346,390,354],[322,243,327,234],
[379,326,379,328],[379,319,379,326],[262,0,267,52],[75,286,76,290],[73,281,75,286],[218,349,221,349],
[207,347,218,349],[218,349,220,335],[188,33,192,33],[178,33,188,33],[268,53,278,59],[267,52,268,53],
[52,160,53,151],[51,164,52,160],[52,160,82,166],[114,519,119,563],[151,294,153,297],[146,287,151,294],
[299,364,307,381],[295,356,299,364],[318,401,321,407],[309,385,318,401],[325,115,327,119],[321,107,325,115],
[341,295,342,297],[335,287,341,295],[387,290,390,286],[390,286,394,280],[382,276,410,264],[341,295,382,276],
[382,276,390,286],[429,0,433,38],[123,0,128,49],[0,271,14,271],[240,556,246,563],[246,563,252,555]]
