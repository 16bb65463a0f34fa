// Texts that are kept in the browser, each under its own key, so that neither damage to one nor
// another tab's save can harm the rest. Any that the browser refuses last until the page is closed,
// and the player is told. Places, evening songs and a player's own songs are all kept here.
import storage
import widgets/toasts

const prefix = "songs/"

// What a text is, in a player's words.
pub table Kind | words: Str {
  song         | "song"
  place        | "place"
  evening_song | "evening song"
}

// A view can't ask the browser, so it's drawn from this copy.
var stored = read_all()

// The changes that the browser refused, where none is a removal.
var unsaved = Map<Text, Text?>()

// A place is stored at every chord, so its warning is only given once.
var has_warned_of_place = false

live other_tabs = storage.watch(prefix, on.outside_change: read_again())

// A tab that was frozen hasn't heard what the others saved meanwhile.
task catch_up {
  loop {
    await Window.wait_for(["visibilitychange"])
    read_again()
  }
}

// The text as this tab last heard of it.
pub fn get(key: Str) -> Text? {
  if @unsaved.get(key) is some(text) { text } else { @stored.get(key) }
}

// The same, without waiting to hear of another tab's change.
pub fn get_newest(key: Str) -> Text? {
  read_again()
  get(key)
}

// The texts whose keys start with `folder`, by the rest of their keys.
pub fn all_in(folder: Str) -> Map<Text, Text> {
  var texts = Map<Text, Text>()
  for key in @stored.keys() + @unsaved.keys() {
    name = key.strip_prefix(folder) else continue
    texts[name] = get(key) else continue
  }

  texts
}

// Returns false if the browser refused.
pub fn put(key: Str, text: Text, kind: Kind) -> ignorable Bool {
  claim result == (Storage.set returned true)
  claim (toasts.show called) == (not result and not (kind == :place and old @has_warned_of_place))

  if set(key, text) { return true }
  if kind == :place {
    if @has_warned_of_place { return false }
    @has_warned_of_place = true
  }

  toasts.show(
    "This browser won't store your {kind.words}, so it only lasts until you reload.",
    kind: :warning,
  )
  false
}

pub fn remove(key: Str) { _ = set(key, none) }

fn set(key: Str, text: Text?) -> Bool {
  is_saved = Storage.set(:local, "{prefix}{key}", text)
  read_again()
  if is_saved { _ = @unsaved.swap_remove(key) } else { @unsaved[key] = text }
  is_saved
}

pub fn read_again() {
  newest = read_all()

  // What another tab has saved since is later than the change that was refused.
  @unsaved.retain((key, _) => newest.get(key) == @stored.get(key))
  @stored = newest
}

fn read_all() -> Map<Text, Text> {
  var texts = Map<Text, Text>()
  for full_key in Storage.keys(:local) {
    key = full_key.strip_prefix(prefix) else continue
    texts[key] = Storage.get(:local, full_key) else continue
  }

  texts
}
