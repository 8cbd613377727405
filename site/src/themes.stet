// The themes that a tag can name, and which broader themes each one implies.
//
// The list is written by hand and isn't gathered from the catalog, so a theme's being here says
// nothing about any series.
import json { Json }

// A theme comes after all of its parents. It may have several, as a murder is a crime, an act of
// violence and a death.
pub table Theme     | label: Str          | parents: List<Theme> {
  romance           | "Romance"           | []
  slow_burn         | "Slow burn"         | [:romance]
  enemies_to_lovers | "Enemies to lovers" | [:romance]
  love_triangle     | "Love triangle"     | [:romance]
  fantasy           | "Fantasy"           | []
  second_life       | "Second life"       | [:fantasy]
  regression        | "Regression"        | [:second_life]
  inside_a_novel    | "Inside a novel"    | [:second_life]
  supernatural      | "Supernatural"      | [:fantasy]
  ghosts            | "Ghosts"            | [:supernatural]
  folklore          | "Folklore"          | [:supernatural]
  gumiho            | "Gumiho"            | [:folklore]
  dokkaebi          | "Dokkaebi"          | [:folklore]
  shamans           | "Shamans"           | [:folklore]
  adventure         | "Adventure"         | []
  dungeons          | "Dungeons"          | [:fantasy, :adventure]
  martial_arts      | "Martial arts"      | [:adventure]
  survival          | "Survival"          | [:adventure]
  suspense          | "Suspense"          | []
  mystery           | "Mystery"           | [:suspense]
  revenge           | "Revenge"           | [:suspense]
  crime             | "Crime"             | [:suspense]
  heist             | "Heist"             | [:adventure, :crime]
  horror            | "Horror"            | [:suspense]
  zombies           | "Zombies"           | [:horror]
  everyday_life     | "Everyday life"     | []
  food              | "Food"              | [:everyday_life]
  school            | "School"            | [:everyday_life]
  workplace         | "Workplace"         | [:everyday_life]
  office_romance    | "Office romance"    | [:romance, :workplace]
  sports            | "Sports"            | [:everyday_life]
  music             | "Music"             | [:everyday_life]
  pets              | "Pets"              | [:everyday_life]
  comedy            | "Comedy"            | []
  bonds             | "Bonds"             | []
  friendship        | "Friendship"        | [:bonds]
  found_family      | "Found family"      | [:bonds]
  mentorship        | "Mentorship"        | [:bonds]
  rivalry           | "Rivalry"           | [:bonds]
  period_drama      | "Period drama"      | []
  joseon            | "Joseon"            | [:period_drama]
  court_intrigue    | "Court intrigue"    | [:period_drama]
  science_fiction   | "Science fiction"   | []
  space             | "Space"             | [:science_fiction]
  androids          | "Androids"          | [:science_fiction]
  time_loop         | "Time loop"         | [:science_fiction]
  deception         | "Deception"         | []
  betrayal          | "Betrayal"          | [:deception]
  infidelity        | "Infidelity"        | [:betrayal]
  secret_identity   | "Secret identity"   | [:deception]
  fake_dating       | "Fake dating"       | [:romance, :deception]
  conspiracy        | "Conspiracy"        | [:suspense, :deception]
  trickery          | "Trickery"          | [:deception]
  violence          | "Violence"          | []
  gore              | "Gore"              | [:violence]
  torture           | "Torture"           | [:violence]
  war               | "War"               | [:violence]
  death             | "Death"             | []
  death_of_a_lead   | "Death of a lead"   | [:death]
  animal_death      | "Animal death"      | [:death]
  murder            | "Murder"            | [:crime, :violence, :death]
  suicide           | "Suicide"           | [:death]
  abuse             | "Abuse"             | []
  bullying          | "Bullying"          | [:abuse]
  stalking          | "Stalking"          | [:abuse]
  illness           | "Illness"           | []
  terminal_illness  | "Terminal illness"  | [:illness]
  dementia          | "Dementia"          | [:illness]
  addiction         | "Addiction"         | [:illness]
}

pub Theme is Json

// So there are no cycles.
claim every theme: Theme {
  every parent in theme.parents { Int(parent) < Int(theme) }
}

// Each theme with everything above it, worked out once as the page is built.
const lineages: List<List<Theme>> = trace_lineages()

fn trace_lineages() -> List<List<Theme>> {
  var traced = List<List<Theme>>()
  for theme in Theme.all {
    above = theme.parents.flat_map(parent => traced[Int(parent)])
    traced.push(Theme.all.filter(other => other == theme or above.has(other)))
  }

  traced
}

// Whether this theme is `broad`, or is beneath it at any depth.
pub fn Theme.implies(self, broad: Theme) -> Bool { lineages[Int(self)].has(broad) }

// A theme implies itself and whatever its parents imply, and nothing else.
claim every theme: Theme {
  every broad: Theme {
    theme.implies(broad) == (theme == broad or theme.parents.any(parent => parent.implies(broad)))
  }
}

// The themes directly beneath this one.
pub fn Theme.children(self) -> List<Theme> { Theme.all.filter(other => other.parents.has(self)) }

// The themes that are beneath no other.
pub const broadest: List<Theme> = Theme.all.filter(theme => theme.parents.is_empty())

// The subjects that readers most often want a warning about.
pub const sensitive: List<Theme> = [:violence, :death, :abuse, :illness]

pub fn Theme.is_sensitive(self) -> Bool { sensitive.any(broad => @implies(broad)) }

// So whatever is ruled out by a theme is also ruled out by every broader one.
pub proof fn implies_is_transitive(narrow: Theme, middle: Theme, broad: Theme) {
  claim if narrow.implies(middle) and middle.implies(broad) { narrow.implies(broad) }
}
