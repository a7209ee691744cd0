import ./scheme { Place, Scheme }

pub fn usual_scheme() -> Scheme { Scheme.parse(scheme.default_declaration) }

// Returns the places of each label in a line such as "4. h i". A label with no dot is in brackets.
pub fn places_of(declared: Scheme, labels: Str) -> List<List<Place>> {
  labels.words().map(label => declared.places(label.trim_suffix("."), not label.ends_with(".")))
}
