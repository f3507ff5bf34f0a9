// The first screen, which lists the evenings.
import ../../src/evenings
import ./layout { Shell }

view HomeScreen() at "/" in Shell {
  live listings = await Server.evenings.list()

  <h1>"Evenings"</h1>
  if @listings.is_empty() { <p class="empty">"No evenings are planned yet."</p> }
  for listing in @listings { <h2>{listing.details.title}</h2> }
}
