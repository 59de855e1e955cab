// A reload goes to the river that any tab saved last, and a link is gone from the address once it's
// open. So a tab that a link opened notes its river, and comes back to that until it leaves.
import ./progress { Progress }
import ./rivers { River }

const key = "linked"

pub fn note(river: River) { _ = Storage.set(:session, key, river.name()) }

pub fn forget() { _ = Storage.set(:session, key, none) }

pub fn find_in(progress: Progress) -> River? { progress.find(try Storage.get(:session, key)) }
