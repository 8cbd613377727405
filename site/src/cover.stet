// Draws a series' cover: a sky, a disc with an emblem in it, a landscape and its Korean title.
import icons { Icon }
import ./cover_art { Sky, art_for }
import ./hangul

pub view Cover(id: Str, ...svg) {
  art = art_for(id) else return
  colors = art.colors
  <svg
    class="cover"
    viewBox="0 0 300 200"
    preserveAspectRatio="xMidYMax"
    aria-hidden="true"
    style.--zenith={colors.zenith}
    style.--horizon={colors.horizon}
    style.color={colors.near}
    ...
  >
    <Weather sky={art.sky}/>
    <circle cx="208" cy="92" r="72" fill={colors.disc} opacity="0.2"/>
    <circle cx="208" cy="92" r="59" fill={colors.disc}/>
    <g transform="translate(167 58) rotate(-8)">
      <Icon name={art.emblem} class="emblem" width="72" height="72"/>
    </g>
    <path d={art.scene.far} fill={colors.far}/>
    <path d={art.scene.near} fill={colors.near} stroke={colors.near} stroke-width="2"/>
    <Title strokes={hangul.lettering(art.korean_title)}/>
  </svg>
}

view Title(strokes: Str) {
  <g class="title" transform="translate(17 60) skewY(-5) scale(0.335)">
    <path d={strokes} stroke="currentColor" stroke-width="34" transform="translate(3 4)"/>
    <path d={strokes} stroke="#fff" stroke-width="12"/>
  </g>
}

view Weather(sky: Sky) {
  <g fill="#fff">
    for i in 0..20 {
      // Stepping by numbers that share no factor with the box scatters the marks evenly.
      place = "translate({i * 113 % 300} {8 + i * 59 % 140}) scale({0.5 + F64(i % 4) / 4.0})"
      match sky {
        :stars => <path d="M0-4Q0 0 4 0 0 0 0 4 0 0-4 0 0 0 0-4" transform={place} opacity="0.85"/>
        :petals => <path
          d="M-4 0Q0-5 4 0 0 4-4 0"
          transform="{place} rotate({i * 47})"
          opacity="0.6"
        />
        :rain => <path d="M0 0h1l-7 22h-1Z" transform={place} opacity="0.35"/>
        :rays => <path d="M208 92l300-22v44Z" transform="rotate({i * 18} 208 92)" opacity="0.14"/>
      }
    }
  </g>
}
