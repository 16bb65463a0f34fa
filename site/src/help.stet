// The dialog that says how to play.
import widgets/dialog
import widgets/shortcuts { KeyCaps }

pub view Help(on.close) {
  <dialog.Dialog aria-label="How to play" on.close={on.close()}>
    <h2>"How to play"</h2>
    <ul>
      <li>
        <b>"Point where the arc should peak, and click."</b>
        " On a touch screen, drag to aim and then tap Throw. For other angles, stand on another "
        "chalk mark."
      </li>
      <li>
        <b>"The ball toggles each window that it touches,"</b>
        " but only once in a throw. It bounces off the balconies."
      </li>
      <li>
        <b>"Only the note names count,"</b>
        " in any octave or order. Silence every window that's marked −, and light one marked + for "
        "each missing note."
      </li>
      <li><b>"You have two throws for each chord."</b>" One is enough for a star."</li>
      <li>
        <b>"To hear the chord that's asked for,"</b>
        " press Hear it, or the C key. It's free, as often as you like."
      </li>
    </ul>
    <dl>
      <div><dt>"Aim"</dt><dd><kbd>"Arrows"</kbd></dd></div>
      <div><dt>"Aim finely"</dt><dd><kbd>"Shift"</kbd><kbd>"Arrows"</kbd></dd></div>
      <div><dt>"Stand"</dt><dd><KeyCaps keys="1"/>"to"<KeyCaps keys="4"/></dd></div>
      <div><dt>"Throw"</dt><dd><KeyCaps keys="space"/></dd></div>
      <div><dt>"Hear it"</dt><dd><KeyCaps keys="c"/></dd></div>
      <div><dt>"Hint"</dt><dd><KeyCaps keys="h"/></dd></div>
      <div><dt>"Try again"</dt><dd><KeyCaps keys="r"/></dd></div>
      <div><dt>"Mute"</dt><dd><KeyCaps keys="m"/></dd></div>
    </dl>
    <footer><button on.click={on.close()}>"Close"</button></footer>
  </dialog.Dialog>
}
