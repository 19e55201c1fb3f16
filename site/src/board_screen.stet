// The first screen, which says who is in and what they're using.
import ../../src/board
import ./layout { Shell }

view BoardScreen() at "/" in Shell {
  live board = await Server.board.show()

  <h1>"Board"</h1>
  if @board.areas.is_empty() { <p class="empty">"No areas have been set up yet."</p> }
  for area in @board.areas { <h2>{area.name}</h2> }
}
