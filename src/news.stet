// What has happened to the user on a tour. For a school, that's the history of its price.
import server/backend { User }
import ../share/money { Usd }
import ./access
import ./state { Notice, State }

pub data Item { key id: Text, at: Moment, text: Text, price: Usd? }

// The newest comes first.
export query mine_on(user: User, db: State, tour_id: Text) -> List<Item> {
  access.own_notices(db, user.id, tour_id)
    .map(((id, Notice { at, text, price })) => { Item { id, at, text, price } })
}
