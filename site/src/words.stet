// Words that several screens use.
import locale
import messages { translate }
import ../../share/gate { Design, Opening }
import ../../src/order { Stage }
import ../../src/roles { Role }

pub fn mm(length: Int) -> Text { "{locale.number(length)} mm" }

pub data Figure { key label: Text, length: Int }

pub fn opening_figures(measured: Opening?) -> List<Figure> {
  Opening { width, rise } = measured else return []
  [
    Figure { label: translate("Opening width"), length: width },
    Figure { label: translate("Ground rise"), length: rise },
  ]
}

pub fn design_figures(chosen: Design?) -> List<Figure> {
  Design { height, clearance, bar_width, largest_gap, side_gap } = chosen else return []
  [
    Figure { label: translate("Gate height"), length: height },
    Figure { label: translate("Ground clearance"), length: clearance },
    Figure { label: translate("Bar width"), length: bar_width },
    Figure { label: translate("Largest gap"), length: largest_gap },
    Figure { label: translate("Side gap"), length: side_gap },
  ]
}

pub fn role_name(role: Role) -> Text {
  match role {
    :customer => translate("Customer")
    :installer => translate("Installer")
    :smith => translate("Smith")
    :owner => translate("Owner")
  }
}

pub fn stage_name(stage: Stage) -> Text {
  match stage {
    :to_measure => translate("To measure")
    :to_design => translate("To design")
    :to_redesign => translate("To redesign")
    :to_sign => translate("To sign")
    :awaiting_smith => translate("Smith to sign")
    :awaiting_customer => translate("Customer to sign")
    :approved => translate("Ready to cut")
    :reopened_after_installation => translate("Reopened after installation")
    :installed => translate("Installed")
    :canceled => translate("Canceled")
  }
}

pub view StageBadge(stage: Stage) {
  <span class="badge {tone(stage)}">{stage_name(stage)}</span>
}

table tone(stage: Stage) -> Literal {
  :to_measure or :to_design                         => "steel"
  :to_redesign                                      => "danger"
  :to_sign or :awaiting_smith or :awaiting_customer => "warning"
  :approved                                         => "success"
  :reopened_after_installation                      => "warning"
  :installed or :canceled                           => ""
}
