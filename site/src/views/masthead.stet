// The title, the name of the cake, and the way to the others.
import icons { Icon }
import ../state/game
import ../state/kitchen
import ../state/other_tabs
import ../state/screen
import ./how_to_play { HowToPlayDialog }
import ./menu_dialog { MenuDialog }
import ./slip_count { SlipCount }

pub view Masthead() {
  var is_choosing = false
  var is_reading = false

  fn show_cakes() {
    other_tabs.catch_up()
    @is_choosing = true
  }

  <header class="masthead">
    <h1><img src="cherry.svg" alt=""/>"More Guests for Cake"</h1>
    if not screen.is_narrow { <SlipCount/> }
    <p class="dish" class.away={kitchen.is_baking}>
      <strong>{game.dish.name}</strong> <span class="badge level-{game.dish.level.name}">
        {game.dish.level.label}
      </span>
    </p>
    <button on.click={show_cakes()}>
      <Icon name={icons.cake_slice}/><span>"Cakes"</span>
    </button>
    <button on.click={@is_reading = true}>
      <Icon name={icons.book_open}/><span>"How to play"</span>
    </button>
  </header>
  if @is_reading { <HowToPlayDialog on.close={@is_reading = false}/> }
  if @is_choosing { <MenuDialog on.close={@is_choosing = false}/> }
}
