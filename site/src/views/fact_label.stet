import icons { Icon }
import ../facts { Fact }

table icon(fact: Fact) -> icons.Drawing {
  :own_steam  => icons.wind
  :vicar      => icons.church
  :announced  => icons.megaphone
  :applause   => icons.hand
  :committee  => icons.clipboard_list
  :left_green => icons.signpost
  :tea        => icons.coffee
  :animal     => icons.paw_print
  :slow       => icons.hourglass
  :dressed    => icons.shirt
}

pub view FactLabel(fact: Fact) {
  <span class="fact for-{fact.favours.name}"><Icon name={icon(fact)}/>{fact.label}</span>
}
