// The rules, in a few words.
import widgets/shortcuts
import ./keys
import ./panel { Panel }

pub view Help(on.close) {
  <Panel title="How to play" on.close={on.close()}>
    <ol>
      <li>
        <b>"Get all twelve letters to the far bank. "</b>
        "The boat carries them only as a word from the ferryman’s list, or one that you’ve added, spelled in the order that they sit."
      </li>
      <li>
        <b>"Bring a word back every time. "</b>
        "He won’t row an empty boat, and the shortest words have two letters."
      </li>
      <li>
        <b>"Mind what you leave. "</b>
        "A bank that’s left alone rearranges itself. If it has every letter of a posted trouble, that thing appears. Repeats count, so BEES needs two Es."
      </li>
      <li>
        <b>"Try for par, "</b>
        "which is the fewest crossings possible. A mishap costs nothing but your dignity."
      </li>
    </ol>
    <p>
      "Tap a letter to move it in or out of the boat. On a keyboard, type a word and press Enter."
    </p>
    <p>
      "Stuck? "
      <b>"Words"</b>
      " lists what this bank can spell, "
      <b>"Lookout"</b>
      " marks the posted letters that you’re about to leave, and "
      <b>"Hint"</b>
      " finds the best way on."
    </p>
    <p>
      "Is a word missing? Open Words, and use "
      <b>"Add a word."</b>
      " It needs two letters or more from this river’s twelve, and has to fit the boat. It’s then a word on this river alone, for good, and is marked “mine”. Adding it isn’t a move, and never changes par or costs a star, since a word that would shorten par is refused."
    </p>
    <p>
      "For more, open the chart of rivers and press "
      <b>"Make a river."</b>
      " Give it any twelve letters, four seats or five, and one to five troubles that they can spell, or press "
      <b>"Surprise me."</b>
      " If it can be crossed, it gets a true par, and is kept under My rivers until you remove it. Its stars stay out of the 36."
    </p>
    <p>
      <b>"Copy link"</b>
      " gives a friend the same river and par, and nothing of your game or your words. If a word that you added in an earlier version has lowered your par, it says what theirs will be."
    </p>
    <p>
      "Your games, bests, rivers and words are saved in this browser, and shared by its tabs. If a change can’t be saved, a notice says so, and it’s saved with your next change once there’s room."
    </p>
    <shortcuts.Sheet class="wide-only" commands={keys.commands}/>
  </Panel>
}
