// The title, the name of the cake, and the way to the others.
import icons { Icon }
import ../state/game
import ./menu_dialog { MenuDialog }

pub view Masthead() {
  var is_choosing = false

  <header class="masthead">
    <h1><img src="cherry.svg" alt=""/>"More Guests for Cake"</h1>
    <p class="dish">
      <strong>{game.dish.name}</strong> <span class="badge level-{game.dish.level.name}">
        {game.dish.level.label}
      </span>
    </p>
    <button on.click={@is_choosing = true}>
      <Icon name={icons.cake_slice}/><span>"Cakes"</span>
    </button>
  </header>
  if @is_choosing { <MenuDialog on.close={@is_choosing = false}/> }
}
