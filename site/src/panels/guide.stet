// Reminders of the rules and the keys.
import icons { Drawing, Icon }
import widgets/shortcuts { KeyCaps }
import ../picture/mark { Mark, Sign }

pub view Handbook() {
  <ul class="handbook" aria-label="Porter's handbook">
    <Tip icon={icons.route}>
      "Drag from a traveler to draw their route, and drag back to rub it out."
    </Tip>
    <Tip icon={icons.scissors}>
      "Bump two on the same loop to split it. Two on different loops will join them."
    </Tip>
    <Tip icon={icons.tag}>
      "Send someone to the end of their thread to hand that bag to its owner."
    </Tip>
    <Tip icon={icons.door_open}>
      "A red name is about to leave. Holding the door buys time, but no peeks come back meanwhile."
    </Tip>
  </ul>
  <ul class="legend" aria-label="The marks over travelers">
    <Meaning sign={:splits}>"Splits"</Meaning>
    <Meaning sign={:joins}>"Joins"</Meaning>
    <Meaning sign={:blocked("Bruno")}>"Behind B"</Meaning>
    <Meaning sign={:unsure} is_steamy={true}>"Steam"</Meaning>
  </ul>
}

view Meaning(sign: Sign, is_steamy: Bool = false, children: view()) {
  <li>
    <svg viewBox="-15 -15 30 30" aria-hidden="true"><Mark sign={sign} is_steamy={is_steamy}/></svg>
    children()
  </li>
}

view Tip(icon: Drawing, children: view()) {
  <li><Icon name={icon}/><span>children()</span></li>
}

pub view Keys() {
  <dl class="keys">
    <dt>"An initial"</dt>
    <dd>"Peek at that traveler's tag. Once it's known, pick them, and then type whom to bump."</dd>
    <dt>"Shift + initial"</dt>
    <dd>"Pick someone without peeking"</dd>
    <dt>"Arrow keys"</dt>
    <dd>"Send whoever's picked a few steps"</dd>
    <dt><KeyCaps keys="1"/>" to "<KeyCaps keys="4"/></dt>
    <dd>"Hold that door, or let it go"</dd>
    <dt><KeyCaps keys="?"/></dt>
    <dd>"Hint"</dd>
    <dt><KeyCaps keys="."/></dt>
    <dd>"Hurry"</dd>
    <dt><KeyCaps keys="escape"/></dt>
    <dd>"Cancel a pick, or pause"</dd>
  </dl>
}
