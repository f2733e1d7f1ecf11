// The parts that describe an order, on its screen and on its cutting list.
import messages { translate }
import ../../src/order_book { ShownOrder }
import ./words { Figure, StageBadge, design_figures, opening_figures }

pub view OrderHeading(order: ShownOrder) {
  facts: List<Text> = [order.id, order.customer, order.details.address, order.details.phone]

  <hgroup>
    <div class="row"><h1>{order.details.title}</h1><StageBadge stage={order.stage}/></div>
    <p>{facts.filter(fact => not fact.is_blank()).join(" · ")}</p>
  </hgroup>
}

pub view Numbers(order: ShownOrder) {
  <section class="card stack">
    <div class="row">
      <h2>{translate("Measurements")}</h2>
      if order.opening is not none and order.allowed.has(:measure) {
        <a class="button small end" href="/orders/{order.id}/measure">
          {translate("Measure again")}
        </a>
      }
    </div>
    <Figures figures={opening_figures(order.opening)} missing={translate("Not measured yet.")}/>
    <div class="row">
      <h2>{translate("Design")}</h2>
      if order.design is not none and order.allowed.has(:design) {
        <a class="button small end" href="/orders/{order.id}/design">
          {translate("Change design")}
        </a>
      }
    </div>
    <Figures
      figures={design_figures(order.design).filter(figure => not figure.is_blank)}
      missing={translate("Not designed yet.")}
    />
  </section>
}

view Figures(figures: List<Figure>, missing: Str) {
  if figures.is_empty() {
    <p class="muted">{missing}</p>
  } else {
    <dl class="figures">
      for figure in figures {
        <div><dt>{figure.label}</dt><dd class.blank={figure.is_blank}>{figure.value}</dd></div>
      }
    </dl>
  }
}
