import widgets/shortcuts
import widgets/toasts
import ./bench/workshop
import ./views/bill { Bill }
import ./views/easel { Easel }
import ./views/keys
import ./views/making { MakeWindow }
import ./views/pattern_book { PatternBook }
import ./views/report { Report }
import ./views/score { Score }
import ./views/toolbox { Toolbox }
import ./views/verdict { Verdict }

view Page() at "/" {
  var listener = shortcuts.Listener()

  <title>"{workshop.design.title} · Leading the Window"</title>
  <main
    class="workshop dark"
    on.keydown={if @listener.press(event, keys.commands) is some(shortcut) { keys.run(shortcut) }}
    class.lit={workshop.is_lit}
    class.handed-in={workshop.is_handed_in}
  >
    <header class="masthead">
      <h1>"Leading " <i>"the"</i> " Window"</h1>
      <p class="muted">
        "Divide the picture with lead so that every pane is one color, can be cut, and leaves the window stiff. The less lead, the better."
      </p>
    </header>
    <PatternBook/>
    <div class="stage"><Easel/></div>
    <Toolbox/>
    <section class="desk" aria-label="The glazier's desk">
      <Bill/>
      <Verdict/>
      if workshop.is_lit {
        <MakeWindow/>
        <Score/>
      } else {
        <Report/>
      }
    </section>
    <toasts.ToastList/>
  </main>
}
