// Small made-up series for the tests of the rules.
import ./series { Episode, Listing, Series, Tag }
import ./themes { Theme }

pub fn story(
  title: Str,
  tags: [(Theme, Episode)],
  episodes: Episode = 40,
  free: Int = 10,
) -> Series {
  Series(
    Listing { id: title, title, creator: "Someone", blurb: "", episodes, free_episodes: free },
    tags.map(((theme, from)) => Tag { theme, from }),
  )
}
