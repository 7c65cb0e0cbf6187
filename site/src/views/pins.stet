// The marks that stand for places, in the lists and on the map.
import icons { Icon }
import ../rules/sites { Site }
import ../rules/town { Place, Town }

pub fn site_icon(site: Site) -> icons.Drawing {
  match site {
    :dump => icons.trash_2
    :scrapyard => icons.magnet
    :charity => icons.heart
  }
}

// The style sheet gives each of these a color, as `--tone`.
pub table tone_of(place: Place) -> Literal {
  :yard             => "tone-yard"
  :job(_)           => "tone-job"
  :site(:dump)      => "tone-dump"
  :site(:scrapyard) => "tone-scrapyard"
  :site(:charity)   => "tone-charity"
}

pub fn initial_of(town: Town, place: Place) -> Text { town.name_of(place).first_bytes(1) }

pub view Pin(town: Town, place: Place) {
  <span class="pin {tone_of(place)}" aria-hidden="true">
    match place {
      :job(_) => "{initial_of(town, place)}"
      :site(site) => <Icon name={site_icon(site)}/>
      :yard => <Icon name={icons.house}/>
    }
  </span>
}
