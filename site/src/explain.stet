// Puts into words the case for and against a series, and what she can say of it to a friend.
import ./friend { Talk }
import ./outlook { outlook_for }
import ./recommend { Pick }
import ./series { Glimpse, HeadsUpFacts, Tag }
import ./taste { narrowest }
import ./themes { Theme }

// Gives "Food", "Food and Pets" or "Food, Pets and Music".
pub fn listed(themes: [Theme], conjunction: Str = "and") -> Text {
  joined(themes.map(theme => theme.label), conjunction: conjunction)
}

pub fn joined(take items: List<Text>, conjunction: Str = "and") -> Text {
  last = items.pop() else return ""
  if items.is_empty() { last } else { "{items.join(", ")} {conjunction} {last}" }
}

fn through(theme: Theme, tag: Tag) -> Text {
  if tag.theme == theme { return "{theme.label}, from episode {tag.from}" }
  "{theme.label}: {tag.theme.label}, from episode {tag.from}"
}

// Where each theme that she's seeking first turns up.
pub fn found(pick: Pick) -> List<Text> {
  pick.found.filter_map(theme => pick.glimpse.tag_under(theme).map(tag => through(theme, tag)))
}

// The words are the same whether or not the theme comes later.
pub fn missing(pick: Pick) -> Text? {
  if pick.missing.is_empty() { return none }
  "No {listed(pick.missing, conjunction: "or")} as of episode {pick.glimpse.horizon()}"
}

pub fn likeness(pick: Pick) -> Text? {
  best = try pick.likenesses.first()
  aside = if best.opinion == :loved { ", which you love" } else { "" }
  "Shares {listed(narrowest(best.shared))} with {best.title}{aside}"
}

// It names only her own theme, even if she knows of a narrower tag.
pub fn outlook(facts: HeadsUpFacts, glimpse: Glimpse) -> Text {
  theme = facts.theme.label
  match outlook_for(facts, glimpse) {
    :coming(last) => "{theme} coming by episode {last}"
    :begun(first) if glimpse.is_finished() => "{theme} from episode {first}"
    :begun(first) => "{theme} from episode {first}, and it may recur"
    :clear(last) => "No {theme} through episode {last}, but it comes later"
  }
}

pub fn objection(pick: Pick) -> Text? {
  match try pick.objection {
    :avoided(theme, tag) => "You're avoiding {through(theme, tag)}"
    :warned(theme) => "Your warning for {theme.label} applies somewhere in the run"
    :in_free(theme) => "Your heads-up for {theme.label} applies to the free episodes"
    :dropped => "You dropped it"
    :finished => "You've read it all"
    :too_few_free if pick.glimpse.free_left() == 0 => "No free episodes left"
    :too_few_free =>
      "Only {pick.glimpse.free_left().with_noun("free episode", "free episodes")} left"
  }
}

// Every series has tags in its opening, so there's always something that the friend knows.
pub fn friend_knows(talk: Talk) -> Text {
  aside = if talk.is_friend_ahead { " They're ahead of you, so they may know more." } else { "" }
  "They know about {listed(talk.shared.map(tag => tag.theme))}.{aside}"
}

pub fn keep_quiet(talk: Talk) -> Text {
  if talk.secrets.is_empty() { return "There's nothing to keep quiet about." }
  "Don't mention {listed(talk.secrets.map(tag => tag.theme), conjunction: "or")}."
}

pub fn next_surprise(talk: Talk) -> Text {
  match talk.next {
    :coming(episode) => "Their next surprise is in episode {episode}."
    :none_left => "No surprises are left for them."
    :sealed(last) =>
      "If they have another surprise, it's after episode {last}, which is as far as you know."
  }
}
