// The cakes to choose from.
import icons { Icon }
import widgets/dialog
import ../bakery/menu { Dish, menu }
import ../bakery/orders { levels }
import ../state/game
import ../state/kitchen
import ./art { Cherries, Icing, Sponge }
import ./paths { frame }

pub view MenuDialog(on.close) {
  served = menu.count(dish => game.progress.served.has(dish.id))

  <dialog.Dialog class="menu" aria-label="Cakes" on.close={on.close()}>
    <header>
      <h2>"Choose a cake"</h2>
      <p>"{served} of {menu.size} served"</p>
      <button class="ghost icon" aria-label="Close" on.click={on.close()}>
        <Icon name={icons.x}/>
      </button>
    </header>
    <ul class="dishes">
      for dish in menu { <DishLink dish={dish} on.choose={on.close()}/> }
    </ul>
    <div class="fresh">
      <p>
        <strong>"Or bake a fresh one."</strong> " Its address will give a friend the same cake."
      </p>
      for level in levels {
        <button
          class="level-{level.name}"
          aria-label="Bake a {level.name} cake"
          on.click={
            kitchen.order_fresh(level)
            on.close()
          }
        >
          <Icon name={icons.chef_hat}/>{level.label}
        </button>
      }
    </div>
  </dialog.Dialog>
}

view DishLink(dish: Dish, on.choose) {
  live cake = dish.cake()
  live is_served = game.progress.served.has(dish.id)
  live is_open = dish.id == game.dish.id

  <li>
    <a
      href="?cake={dish.id}"
      class="level-{dish.level.name}"
      aria-current={if @is_open { "page" }}
      autofocus={@is_open}
      on.click={on.choose()}
    >
      <svg viewBox={frame(@cake)} aria-hidden="true">
        <Sponge cake={@cake} squares={@cake.all_squares()}/>
        <Icing
          cake={@cake}
          edges={@cake.edges_within(@cake.all_squares())}
          is_finished={@is_served}
        />
        <Cherries cake={@cake} squares={@cake.all_squares()}/>
      </svg>
      <strong>{dish.name}</strong>
      <small>
        {dish.level.label}
        if @is_served {
          <span class="served">" · Served"</span>
        } else if game.progress.marks.has(dish.id) {
          " · Started"
        }
      </small>
    </a>
  </li>
}
