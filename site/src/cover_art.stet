// What each cover is made of. Like a blurb, a cover keeps to the opening episodes.
import icons

pub table Colors | zenith: Literal | horizon: Literal | disc: Literal | far: Literal
    | near: Literal {
  lantern   | "#241454" | "#f0604d" | "#ffd98a" | "#6b2a68" | "#1d1038"
  orchid    | "#7a2bb8" | "#ff9ec4" | "#fff0d9" | "#a8429f" | "#3d1259"
  slime     | "#0b3b4a" | "#35c79a" | "#e9ff9e" | "#137068" | "#082530"
  lacquer   | "#a3172b" | "#ff9a4d" | "#ffe9b0" | "#b8392f" | "#420d1c"
  midnight  | "#0d1238" | "#3f6fe0" | "#d9ecff" | "#22368c" | "#090d29"
  lagoon    | "#1a9fe0" | "#c2f5ec" | "#fff3a8" | "#1fa8bd" | "#0a4a78"
  blossom   | "#ff7fa8" | "#ffe3cf" | "#fffaf0" | "#f06a96" | "#8c2153"
  persimmon | "#ff8a2b" | "#ffe27a" | "#fffbe8" | "#e06a2b" | "#61260f"
  ash       | "#121016" | "#6b1f2e" | "#f2483f" | "#35161f" | "#09070b"
  celadon   | "#4fa596" | "#e3f2cf" | "#fffdf0" | "#55a083" | "#17463f"
  frost     | "#6c7fcc" | "#f2dff0" | "#ffffff" | "#8f93d4" | "#2e3270"
}

// Two silhouettes, as SVG paths in a box of 300 by 200.
pub table Scene | far: Str                          | near: Str {
  city          | skyline                           | rooftops
  palace        | ridge                             | tiled_roofs
  peaks         | ridge                             | cliffs
  sea           | swell                             | breakers
  castle        | ridge                             | turrets
  village       | hills                             | tiled_roofs
  planet        | "M0 200V172Q150 118 300 172V200Z" | "M0 200V186Q150 134 300 186V200Z"
}

const skyline = """
  M0 200V138h16v-16h20v26h12v-20h22v14h14v-12h18v24h16v-18h20v10h14v-14h18v22h20v-10h18v12h20v-18h20
  v12h14l6-44h-4v-8h5l2-26 2 26h5v8h-4l6 36h20V200Z
  """
const rooftops = """
  M0 200V164h26v-10h8v10h14v14h20v-22h30v16h18v10h26v-16h6v-12h2v12h22v12h28v-8h26v14h20v-24h28v12
  h28V200Z
  """
const ridge = """
  M0 200V140l24-20 18 16 26-26 30 36 20-12 30 24 28-14 26 14 30-18 16 8 30-34 22 22V200Z
  """
const tiled_roofs = """
  M0 200V184h22v-14q-14-1-20-12 24 4 34-10v-6q-10-1-15-11 22 3 31-15 24 6 48 0 9 18 31 15-5 10-15 11
  v6q10 14 34 10-6 11-20 12v14h62v-6q-12-1-17-10 20 3 28-12 32 6 64 0 8 15 28 12-5 9-17 10v6h22V200Z
  """
const cliffs = """
  M0 200V150l14-8 12 14 16-4 18 24 30-8 34 18 44-10 36 8 26-10h14v-8h-14l12-12h-8l12-18 12 18h-8
  l12 12h-14v6l26-4v-8h-16l14-14h-9l13-22 13 22h-9l14 14h-16v7l22-3V200Z
  """
const swell = "M0 200V148q19-10 38 0t37 0 38 0 37 0 38 0 37 0 38 0 37 0V200Z"
const breakers = """
  M0 200V180q22-26 48-16-14 8 12 16 22-26 48-16-14 8 12 16 22-26 48-16-14 8 12 16 22-26 48-16-14 8
  12 16 22-26 48-16-14 8 12 16V200Z
  """
const turrets = """
  M0 200V178h14v-28h-4l14-26 14 26h-4v20h16v-30h-5l17-30 17 30h-5v30h16v-14h-4l13-22 13 22h-4v24h14
  v-7h10v7h12v-7h10v7h12v-7h10v7h12v-7h10v7h12v-7h10v7h12v-7h10v7h20v-26h-5l17-30 17 30h-5v26h14V200Z
  """
const hills = "M0 200V140q40-34 90-2t100 12 110-18V200Z"

pub type Sky = stars | rays | petals | rain

pub data Art { korean_title: Text, colors: Colors, scene: Scene, sky: Sky, emblem: icons.Drawing }

fn art(korean_title: Str, colors: Colors, scene: Scene, sky: Sky, emblem: icons.Drawing) -> Art {
  Art { korean_title, colors, scene, sky, emblem }
}

pub table art_for(id: Str) -> Art? {
  "midnight-pojangmacha" => art("심야 포차", :lantern, :city, :stars, icons.soup)
  "ninth-tail"           => art("구미호 대리", :orchid, :city, :petals, icons.paw_print)
  "rank-f-janitor"       => art("던전 청소부", :slime, :castle, :rays, icons.brush_cleaning)
  "royal-taster"         => art("기미 나인", :lacquer, :palace, :petals, icons.cooking_pot)
  "last-train"           => art("이호선 막차", :midnight, :city, :rain, icons.tram_front)
  "haenyeo-summer"       => art("해녀의 여름", :lagoon, :sea, :rays, icons.shell)
  "villainess-audit"     => art("악녀의 장부", :frost, :castle, :stars, icons.crown)
  "plum-blossom-blade"   => art("매화 검객", :blossom, :peaks, :petals, icons.sword)
  "dokkaebi-realty"      => art("도깨비 부동산", :persimmon, :village, :stars, icons.key_round)
  "encore"               => art("다시 앙코르", :orchid, :city, :rays, icons.mic_vocal)
  "orbit-kimchi"         => art("우주 김치", :midnight, :planet, :stars, icons.rocket)
  "apartment-404"        => art("사백 사호", :ash, :city, :rain, icons.door_open)
  "contract-spring"      => art("봄날의 계약", :blossom, :village, :petals, icons.flower_2)
  "ten-ring"             => art("십점 만점", :lagoon, :peaks, :rays, icons.bow_arrow)
  "cat-landlord"         => art("고양이 집주인", :persimmon, :city, :petals, icons.cat)
  "museum-job"           => art("청자 도둑", :celadon, :castle, :rays, icons.amphora)
  "dear-unit"            => art("칠호의 편지", :frost, :city, :rain, icons.bot)
  "hanyang-dead"         => art("한양의 망자", :ash, :palace, :petals, icons.skull)
  "shaman-intern"        => art("고삼 무당", :lacquer, :peaks, :rays, icons.bell_ring)
  "winter-letters"       => art("강릉 편지", :midnight, :sea, :petals, icons.book_open_text)
  "tower-delivery"       => art("타워 배달", :persimmon, :castle, :rays, icons.drumstick)
  "glass-heiress"        => art("유리 상속녀", :slime, :city, :rain, icons.gem)
  "tiger-post"           => art("호랑이 우체부", :celadon, :peaks, :petals, icons.mail)
  "rooftop-radio"        => art("옥탑 라디오", :lantern, :village, :stars, icons.radio)
  else                   => none
}
