// Words that several screens use.
import locale
import messages { translate }
import ../../share/gate { Design, Gate, Opening }
import ../../share/hanging { Way }
import ../../src/order { Stage }
import ../../src/roles { Role }

table Say             | text: Literal? {
  rise_for(way: Text) | `Rise for {way}`
}

Say is translated

pub fn mm(length: Int) -> Text { "{locale.number(length)} mm" }

pub fn way_name(way: Way) -> Text {
  match way {
    :left_inward => translate("left inward")
    :left_outward => translate("left outward")
    :right_inward => translate("right inward")
    :right_outward => translate("right outward")
    :pair_inward => translate("a pair inward")
    :pair_outward => translate("a pair outward")
  }
}

// Names the way in full, for whoever signs the gate or builds it.
pub fn way_sentence(way: Way) -> Text {
  match way {
    :left_inward => translate("One leaf on the left post as seen from the street, opening inward.")
    :left_outward =>
      translate("One leaf on the left post as seen from the street, opening outward.")
    :right_inward =>
      translate("One leaf on the right post as seen from the street, opening inward.")
    :right_outward =>
      translate("One leaf on the right post as seen from the street, opening outward.")
    :pair_inward => translate("A pair of leaves, one on each post, opening inward.")
    :pair_outward => translate("A pair of leaves, one on each post, opening outward.")
  }
}

pub fn rise_label(way: Way) -> Text { say(:rise_for(way_name(way))) }

// A blank figure's value is a word that stands in for its number.
pub data Figure { key label: Text, value: Text, is_blank: Bool = false }

pub fn opening_figures(measured: Opening?) -> List<Figure> {
  Opening { width, rises } = measured else return []
  [Figure { label: translate("Opening width"), value: mm(width) }] + Way.all.map(
    way => length_figure(rise_label(way), rises.under(way), translate("not measured"))
  )
}

fn length_figure(label: Str, length: Int?, if_blank: Str) -> Figure {
  known = length else return Figure { label, value: if_blank, is_blank: true }
  Figure { label, value: mm(known) }
}

pub fn design_figures(chosen: Design?) -> List<Figure> {
  Design { height, clearance, bar_width, largest_gap, side_gap, way, center_gap } =
    chosen else return []
  [
    Figure { label: translate("Way of hanging"), value: way_name(way) },
    Figure { label: translate("Gate height"), value: mm(height) },
    Figure { label: translate("Ground clearance"), value: mm(clearance) },
    Figure { label: translate("Bar width"), value: mm(bar_width) },
    Figure { label: translate("Largest gap"), value: mm(largest_gap) },
    Figure { label: translate("Side gap"), value: mm(side_gap) },
    length_figure(translate("Center gap"), center_gap, translate("none")),
  ]
}

pub fn gate_figures(shown: Gate) -> List<Figure> {
  opening_figures(shown.opening) + design_figures(shown.design)
}

pub fn role_name(role: Role) -> Text {
  match role {
    :customer => translate("Customer")
    :installer => translate("Installer")
    :smith => translate("Smith")
    :owner => translate("Owner")
  }
}

pub fn stage_name(stage: Stage) -> Text {
  match stage {
    :to_measure => translate("To measure")
    :to_design => translate("To design")
    :to_redesign => translate("To redesign")
    :to_sign => translate("To sign")
    :awaiting_smith => translate("Smith to sign")
    :awaiting_customer => translate("Customer to sign")
    :approved => translate("Ready to cut")
    :reopened_after_installation => translate("Reopened after installation")
    :installed => translate("Installed")
    :canceled => translate("Canceled")
  }
}

pub view StageBadge(stage: Stage) {
  <span class="badge {tone(stage)}">{stage_name(stage)}</span>
}

table tone(stage: Stage) -> Literal {
  :to_measure or :to_design                         => "steel"
  :to_redesign                                      => "danger"
  :to_sign or :awaiting_smith or :awaiting_customer => "warning"
  :approved                                         => "success"
  :reopened_after_installation                      => "warning"
  :installed or :canceled                           => ""
}
