// Earlier versions read some names in other ways, and the routes that they recorded still count.
// Those can't be converted as they're loaded. A route's key doesn't show how its name was spelled,
// and the artist may yet correct where it leads.
part of routes

// A date before a word such as "final" used to be part of the title, as any other number there is.
// Returns that reading of `path`, if it's on record and so wins over the `usual` one.
fn Routes.older_dated_name(self, path: Str, usual: Name) -> Name? {
  if not names.may_have_date(path) { return none }
  dated = @choose(names.readings(path, dates_in_titles: true))
  if usual.title.size > dated.title.size and @is_known(usual) { return none }

  // In a subfolder, the date isn't in the title but among the words after it.
  key = if dated.is_from_folder { dated.key() } else { dated.title_key() }
  if @places.has(key) { dated } else { none }
}

// "the final boss" used to be an alternative of "the". Returns where the name with this key leads,
// if the artist has taken it out of that video.
fn Routes.older_route(self, key: Str) -> Place? {
  rest = try key.strip_prefix("thefinal")
  place = try @places.get("the{rest}")
  if @places.has("the") and place.video != "the" { place } else { none }
}
