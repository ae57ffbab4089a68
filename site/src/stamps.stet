// Tells whether another window has saved a plan that hasn't reached this one yet.
//
// Each window reads its own copy of storage, and a busy one handles the clicks that are waiting
// before it updates that copy. A cookie is the one thing that all windows see at once. So each save
// has a random stamp, which goes in a cookie before the plan is stored, and in storage after it.
// While the two differ, a plan is on its way.
import browser

const key = "last-save"

// The plan for this stamp is already here. It begins as the one that the page opened with, so a
// window that crashed halfway through a save holds the others up only until they're reloaded.
var known = latest()

// Sites that differ only in their ports share cookies, but not storage.
fn cookie_start() -> Text { "hull-{key}-{window.location.port}=" }

fn latest() -> Text {
  start = cookie_start()
  for cookie in document.cookie.split(';') {
    if cookie.trim().strip_prefix(start) is some(stamp) { return stamp }
  }

  ""
}

fn announce(stamp: Str) {
  document.cookie = "{cookie_start()}{stamp}; path=/; samesite=strict"
}

pub fn is_behind() -> Bool {
  stamp = latest()
  not stamp.is_empty() and stamp != @known and Storage.get(:local, key) != stamp
}

// Has every other window count as behind until it gets what `save` stores. `save` returns false if
// it couldn't.
pub fn around(save: fn() -> Bool) {
  before = latest()

  // They're all as long, so storing one in place of another needs no more room.
  stamp = Random.below(1_000_000_000).zero_pad(9)
  announce(stamp)
  if not save() { return announce(before) }
  @known = stamp
  _ = Storage.set(:local, key, stamp)
}
