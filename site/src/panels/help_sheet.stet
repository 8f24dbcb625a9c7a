// The help, which says how to play.
import widgets/shortcuts
import ./cat { cat_hint }
import ./keyboard
import ./sheet { Sheet }

pub view HelpSheet(on.close) {
  <Sheet kind="help" label="How to play" heading="How to find a stowaway" on.close={on.close()}>
    <p>
      "The Halcyon hangs level only when her weights balance. Each pulls by its kilograms times its meters from the center. "
      "Take away all that you know of, and what's left over is him."
    </p>
    <ol>
      <li>
        <b>"Find his frame. "</b>
        "The ship is cut into ten numbered frames. The purser's books only estimate each room's stores, and a ± tag marks a rough guess. "
        "Inspect a room to learn its true weight. An error counts for more the further it is from the center."
      </li>
      <li>
        <b>"Find his deck. "</b>
        "He changes lockers five times a day, at the red marks on the clock. He needs a door or a ladder, and can't pass a bulkhead, which is a pale, riveted wall. "
        "Both rooms have to be dark, before the step and after it. People may come and go while he's in a locker. "
        "While the clock is stopped, candle smoke marks each dark room that was lit five minutes earlier, so he can't just have stepped into it or out of it. "
        "Every trip that starts before midnight can only have ended in one room. The day repeats, so wind the clock as you like."
      </li>
      <li>
        <b>"Chalk as you go. "</b>
        "The red marks cut the day into spells, in each of which he keeps to one frame. "
        "Give the chosen room a cross for “not here” or a ring for “here”, and make the same mark again to rub it out. "
        "Chalk is free. A mark shows all through its spell, and faintly as the next begins. A spell has only one ring."
      </li>
      <li>
        <b>"Ring his rests. "</b>
        "A spell of an hour or more is a rest, and the notebook lists all five. "
        "For the fourth star, “His whole day”, ring the right room in the four that don't run through 06:00, and then catch him without the cat. "
        "The rest that you catch him in needs no ring."
      </li>
      <li>
        <b>"Open his locker. "</b>
        "Do it at an hour when he's there. You have three keys. If you're stuck, ask the ship's cat. {cat_hint} You're asked before she comes."
      </li>
    </ol>
    <p>
      "This browser keeps each voyage's search and its chalk, so you can leave it and come back, by Back or by its address. "
      "Spent keys stay spent, and an ended search stays ended, with its chalk as it was. "
      "His day replays by itself once he's revealed, unless you use the clock, the notebook, the manifest or this help first. Press Replay to see it at any time after that."
    </p>
    <p>
      "To go on in another browser, or show a friend your chalk, press “Copy a link to my search” in the notebook. The page's own address is still a fresh puzzle for them. "
      "A link never undoes an inspection, a key, the cat or an ending: a browser that has one which the link lacks keeps its own search. "
      "Once you've made a move or a chalk mark, you're asked before a link adds an inspection, spends a key, brings in the cat, ends your search or rubs out your chalk."
    </p>
    <shortcuts.Sheet commands={keyboard.commands}/>
  </Sheet>
}
