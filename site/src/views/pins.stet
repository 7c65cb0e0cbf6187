// The marks that stand for places, in the lists and on the map.
import icons { Icon }
import unicode
import ../rules/sites { Site }
import ../rules/town { Place }

pub fn site_icon(site: Site) -> icons.Drawing {
  match site {
    :dump => icons.trash_2
    :scrapyard => icons.magnet
    :charity => icons.heart
  }
}

// The style sheet gives each of these a color, as `--tone`.
pub table tone_of(place: Place) -> Literal {
  :yard             => "tone-yard"
  :job(_)           => "tone-job"
  :site(:dump)      => "tone-dump"
  :site(:scrapyard) => "tone-scrapyard"
  :site(:charity)   => "tone-charity"
}

pub fn initial_of(name: Str) -> Text { unicode.first_graphemes(name, 1) }

pub view Pin(name: Str, place: Place) {
  <span class="pin {tone_of(place)}" aria-hidden="true">
    match place {
      :job(_) => "{initial_of(name)}"
      :site(site) => <Icon name={site_icon(site)}/>
      :yard => <Icon name={icons.house}/>
    }
  </span>
}
