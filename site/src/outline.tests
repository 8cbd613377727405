// Which themes a reader would expect a broad one to cover, at any depth.
//
// This is written from the top down, by what the words mean, while themes.stet goes from the bottom
// up. Don't work either out from the other, since one slip would then change both.
import ./themes { Theme }

pub fn covers(broad: Theme, narrow: Theme) -> Bool { narrow == broad or beneath(broad).has(narrow) }

fn beneath(broad: Theme) -> List<Theme> {
  match broad {
    :romance => [:slow_burn, :enemies_to_lovers, :love_triangle, :office_romance, :fake_dating]
    :fantasy => [
      :second_life, :regression, :inside_a_novel, :dungeons,
      :supernatural, :ghosts, :folklore, :gumiho, :dokkaebi, :shamans,
    ]
    :second_life => [:regression, :inside_a_novel]
    :supernatural => [:ghosts, :folklore, :gumiho, :dokkaebi, :shamans]
    :folklore => [:gumiho, :dokkaebi, :shamans]
    :adventure => [:dungeons, :martial_arts, :survival, :heist]
    :suspense => [:mystery, :revenge, :conspiracy, :crime, :heist, :murder, :horror, :zombies]
    :crime => [:heist, :murder]
    :horror => [:zombies]
    :everyday_life => [:food, :school, :sports, :music, :pets, :workplace, :office_romance]
    :workplace => [:office_romance]
    :bonds => [:friendship, :found_family, :mentorship, :rivalry]
    :period_drama => [:joseon, :court_intrigue]
    :science_fiction => [:space, :androids, :time_loop]
    :deception => [:betrayal, :infidelity, :secret_identity, :fake_dating, :conspiracy, :trickery]
    :betrayal => [:infidelity]
    :violence => [:gore, :torture, :war, :murder]
    :death => [:death_of_a_lead, :animal_death, :murder, :suicide]
    :abuse => [:bullying, :stalking]
    :illness => [:terminal_illness, :dementia, :addiction]
    else => []
  }
}
