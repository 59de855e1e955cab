// Sending a river to a friend, and opening one that was sent.
import browser
import router
import ./attempt { Attempt }
import ./background
import ./ferry
import ./harbor
import ./helm
import ./linked_river
import ./panel { Panel }
import ./plan { Entries, Plan }
import ./saves

// The link that's being shown, and whether the browser has copied it, once that's known.
var shown: Text? = none
var is_copied: Bool? = none
var caveat: Text? = none

// The river in the address that the page was opened at.
var sent = entries_in_address()

pub action copy_link(plan: Plan) {
  restart if running

  link = "{window.location.origin}{window.location.pathname}?{query_for(plan.entries())}"
  (@shown, @is_copied, @caveat) = (link, none, none)
  was_copied = await Clipboard.write(link)
  added = saves.progress.added_words(:own(plan))
  if not added.is_empty() { @caveat = await background.run(() => about_par(plan, added)) }

  @is_copied = was_copied
}

// A link carries no words, and an earlier version took some that lower par.
fn about_par(plan: Plan, added: [Text]) -> Text? {
  var attempt = Attempt.open(:own(plan), [])
    else return "Without your added words, your friend can’t cross this river."
  theirs = attempt.par
  attempt.widen(added)
  if attempt.par == theirs { return none }
  "Your added words make your par {attempt.par}, but your friend’s par will be {theirs}."
}

// A plan's entries have only letters and a space, so nothing else needs escaping.
fn query_for(entries: Entries) -> Text {
  (letters, troubles) = (entries.letters.replace(" ", "+"), entries.troubles.join(","))
  "letters={letters}&seats={entries.seats}&troubles={troubles}"
}

// An address with any part of a river in it is a link, if perhaps a wrong one.
fn entries_in_address() -> Entries? {
  (letters, seats) = (router.query("letters"), router.query("seats"))
  troubles = router.query("troubles")
  if letters is none and seats is none and troubles is none { return none }
  words = (troubles else "").split(',').map(word => Text(word.trim()))
  Entries {
    letters: letters else "",
    seats: seats?.to_int() else 0,
    troubles: words.filter(word => not word.is_empty()),
  }
}

pub view LinkPanels() {
  if @shown is some(link) {
    <Panel title="Send this river" on.close={@shown = none}>
      <p role="status">
        match @is_copied {
          none => "Copying the link…"
          some(true) => "The link is copied. It has your river, and nothing of your game."
          some(false) => "This browser wouldn’t copy the link, so copy it from here."
        }
      </p>
      if @caveat is some(words) { <p role="status">{words}</p> }
      <p class="address">{link}</p>
    </Panel>
  }
  if @sent is some(entries) { <Arrival entries={entries} on.close={@sent = none}/> }
}

view Arrival(entries: Entries, on.close) {
  var refusal: Text? = none

  // A task ends with its view, so closing this drops the river.
  task launch {
    router.replace("/")
    await harbor.launch(entries) catch harbor.Refusal(why) {
      @refusal = why.reason()
      return
    }

    linked_river.note(ferry.river)
    helm.focus_after_dialog()
    await on.close()
  }

  <Panel title="A river from a link" on.close={on.close()}>
    if @refusal is some(reason) {
      <p class="alert danger" role="alert">{reason}</p>
      <p>"The link can’t be opened, so you’re still on {ferry.river.title()}."</p>
    } else {
      <p role="status">"Solving the river…"</p>
    }
  </Panel>
}
