// What the screens share.
import icons { Icon }
import locale
import messages { translate }
import router
import ./sign_in { SignInAgain }

// Goes around every screen.
pub view Layout(children: view()) {
  <title>"Portones"</title>
  if Server.session_ended { <SignInAgain/> }

  // An invisible screen keeps its typing and its scroll position.
  <div class.signed-out={Server.session_ended}>children()</div>

  // The last title wins, and the screen's may be private.
  if Server.session_ended { <title>{translate("Sign in again")}</title> }
}

// Goes around the screens that a visitor may see.
pub view VisitorLayout(children: view()) in Layout { <PlainFrame>children()</PlainFrame> }

pub view PlainFrame(children: view()) {
  <div class="shell">
    <header class="dark"><Brand/><div class="row"><LanguageLink/></div></header>
    <main class="flow plain-frame">children()</main>
  </div>
}

pub view Brand() {
  <a class="brand" href="/"><Icon name={icons.anvil}/>"Portones"</a>
}

// The page starts in the browser's language, and the device remembers a switch. The link keeps
// what follows the #, since that's where an invitation's code is.
pub view LanguageLink() {
  if locale.language().starts_with("es") {
    <a class="button ghost small" href="?lang=en#{router.fragment()}" lang="en">"English"</a>
  } else {
    <a class="button ghost small" href="?lang=es-MX#{router.fragment()}" lang="es">"Español"</a>
  }
}

// An input and its label. If what's typed is refused, Stet puts the reason after the label, inside
// the div.
pub view Field(label: Str, ...input) {<div><label>{label} <input .../></label></div>}

// The same for a length in millimeters.
pub view LengthField(label: Str, hint: Str = "", ...input) {
  <div>
    <label>
      {label}
      <span class="input">
        <input aria-label={label} inputmode="numeric" autocomplete="off" .../>"mm"
      </span>
      if not hint.is_empty() { <small>{hint}</small> }
    </label>
  </div>
}
