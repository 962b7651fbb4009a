// The cakes to choose from.
import icons { Icon }
import widgets/dialog
import ../bakery/menu { Dish, Level, menu }
import ../bakery/orders { levels }
import ../play/fresh_list { fresh_cakes }
import ../state/game
import ../state/kitchen
import ../state/save
import ./art { Cherries, Icing, Sponge }
import ./paths { frame }

pub view MenuDialog(on.close) {
  served = menu.count(dish => save.progress.served.has(dish.id))

  <dialog.Dialog class="menu" aria-label="Cakes" on.close={on.close()}>
    <header>
      <h2>"Choose a cake"</h2>
      <p>"{served} of {menu.size} served"</p>
      <button class="ghost icon" aria-label="Close" on.click={on.close()}>
        <Icon name={icons.x}/>
      </button>
    </header>
    <ul class="dishes">
      for dish in menu {
        <CakeLink id={dish.id} name={dish.name} level={dish.level} on.choose={on.close()}>
          <Picture dish={dish}/>
        </CakeLink>
      }
    </ul>
    <div class="fresh">
      <p>
        <strong>"Or bake a fresh one."</strong> " Its address will give a friend the same cake."
      </p>
      for level in levels {
        <button
          class="level-{level.name}"
          aria-label="Bake a {level.name} cake"
          on.click={
            kitchen.order_fresh(level)
            on.close()
          }
        >
          <Icon name={icons.chef_hat}/>{level.label}
        </button>
      }
    </div>
    <FreshCakes on.choose={on.close()}/>
  </dialog.Dialog>
}

// Nothing is baked for these, so even a long list opens at once.
view FreshCakes(on.choose) {
  live orders = fresh_cakes(save.progress)

  if not @orders.is_empty() {
    <h3 id="fresh-cakes-title">"Your fresh cakes"</h3>
    <ul class="fresh-cakes" aria-labelledby="fresh-cakes-title">
      for order in @orders key order.id() {
        <CakeLink id={order.id()} name={order.name()} level={order.level} on.choose={on.choose()}/>
      }
    </ul>
  }
}

view CakeLink(id: Str, name: Str, level: Level, on.choose, children: view()) {
  live is_open = id == game.dish.id

  <li>
    <a
      href="?cake={id}"
      class="level-{level.name}"
      aria-current={if @is_open { "page" }}
      autofocus={@is_open}
      on.click={on.choose()}
    >
      children()
      <strong>{name}</strong>
      <small>
        {level.label}
        if save.progress.served_unaided.has(id) {
          <span class="served">" · Served unaided"</span>
        } else if save.progress.served.has(id) {
          <span class="served">" · Served"</span>
        } else if save.progress.marks.has(id) {
          " · Started"
        }
      </small>
    </a>
  </li>
}

view Picture(dish: Dish) {
  live cake = dish.cake()

  <svg viewBox={frame(@cake)} aria-hidden="true">
    <Sponge cake={@cake} squares={@cake.all_squares()}/>
    <Icing
      cake={@cake}
      edges={@cake.edges_within(@cake.all_squares())}
      is_finished={save.progress.served.has(dish.id)}
    />
    <Cherries cake={@cake} squares={@cake.all_squares()}/>
  </svg>
}
