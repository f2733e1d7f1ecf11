// Measuring an opening, and designing its gate.
import calls { Edit }
import server/backend { User }
import ../share/gate { Design, Opening }
import ./access
import ./state { State }

// An Edit can't overwrite numbers that someone else has saved since the form was opened.
export mutation measure(user: User, edit db: State, id: Text, change: Edit<Opening?>) -> Opening? {
  var found = access.order_to_change(db, user, id, :measure)
  opening = change.over(found.order.opening) else fail calls.invalid("Enter the measurements.")
  if found.order.opening != opening {
    found.order.set_opening(opening)
    found.save(edit db)
  }

  opening
}

export mutation design(user: User, edit db: State, id: Text, change: Edit<Design?>) -> Design? {
  var found = access.order_to_change(db, user, id, :design)
  chosen = change.over(found.order.design) else fail calls.invalid("Enter the design.")
  if found.order.design != chosen {
    found.order.set_design(chosen)
    found.save(edit db)
  }

  chosen
}
