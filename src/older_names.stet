// Earlier versions read some names in other ways, and the routes that they recorded still count.
// Those can't be converted as they're loaded. A route's key doesn't show how its name was spelled,
// and the artist may yet correct where it leads.
import ./catalog { Place }
import ./names { Name }

// A date before a word such as "final" used to be part of the title, as any other number there is.
// Returns that reading of `path`, if it's on record and so wins over the `usual` one.
pub fn dated_name(
  path: Str,
  usual: Name,
  routes: Map<Text, Place>,
  is_known: fn(Name) -> Bool,
) -> Name? {
  if not names.may_have_date(path) { return none }
  dated = names.parse(path, is_known, keeps_dates: true)
  if usual.title.size > dated.title.size and is_known(usual) { return none }

  // In a subfolder, the date isn't in the title but among the words after it.
  key = if dated.is_from_folder { dated.key() } else { dated.title_key() }
  if routes.has(key) { dated } else { none }
}

// "the final boss" used to be an alternative of "the". Returns where the name with this key leads,
// if the artist has taken it out of that video.
pub fn corrected_place(key: Str, routes: Map<Text, Place>) -> Place? {
  rest = try key.strip_prefix("thefinal")
  place = try routes.get("the{rest}")
  if routes.has("the") and place.video != "the" { place } else { none }
}
