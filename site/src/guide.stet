// The dialog that explains what's on the lake.
import widgets/dialog
import widgets/shortcuts

pub view Guide<T: Copy + Equal + Owned>(commands: [shortcuts.Command<T>], on.close) {
  <dialog.Dialog aria-label="About the lake" on.close={on.close()}>
    // Otherwise the focus would start at the button, and scroll to the end.
    <h2 tabindex="-1" autofocus>"What you're looking at"</h2>
    <p>
      "Phalaropes swim in tight circles to lift their prey. Spinning is hard work, so a bird stops "
      "when its catch no longer covers the effort. Others save their strength, and pick at what "
      "spills over."
    </p>
    <ul>
      <li>
        <i class="deep"></i>"Dark water has prey in the deep. You can see it, but the birds can't."
      </li>
      <li><i class="surface"></i>"Each gold speck is one animal that something has lifted."</li>
      <li><i class="clockwise"></i>"Cream storms turn clockwise."</li>
      <li>
        <i class="counter"></i>
        "Lilac ones turn the other way. Opposites mesh like gears, and twins spoil each other."
      </li>
      <li><i class="wake"></i>"Green is the wake of your paddle."</li>
    </ul>
    <p>
      "What's eaten feeds the next hatch, and the patches that you sow, so the total never changes."
    </p>
    <h3>"Fattening for the south"</h3>
    <p>
      "Each catch adds 1 to a bird's fat, and each second of spinning takes 2. Picking and flying "
      "are free, but it needs 8 to start a spin. Birds grow plumper as they feed, and with 600 "
      "they're ready to leave."
    </p>
    <p>
      "A day lasts four minutes, and dusk lasts 30 seconds. That's when ready birds stop picking, "
      "climb into the last of the sun and stream south in flocks. One that spins right through "
      "dusk stays another day. At dawn, as many thin newcomers fly in from the north."
    </p>
    <p>
      "Each party of newcomers looks over some of the lake as it sets off, and makes for the water "
      "with the most gold at the surface. It keeps to that choice, and passes over a patch that "
      "has had its share of the dawn. To welcome them, seed a patch in the night, early enough for "
      "the birds here to find it and lift its prey."
    </p>
    <p>
      "The ledger counts down to dusk and dawn. Watch a bird to see its fat and how it came by it, "
      "or to follow it south. To open the lake just before dusk, put " <code>"?at=95"</code>
      " at the end of its address, or " <code>"&at=95"</code> " after a lake's number. Any second "
      "from 0 to 239 will do."
    </p>
    <div class="keys">
      <shortcuts.Sheet commands={commands}/>
      <p>"The arrow keys move the view, + and - zoom, and 0 shows the whole lake."</p>
    </div>
    <button class="primary" on.click={on.close()}>"Back to the lake"</button>
  </dialog.Dialog>
}
