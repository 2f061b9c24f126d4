// The first screen, which has every car that's for sale.
import ./layout { Shell }

view BoardScreen() at "/" in Shell {
  <h1>"Cars whose owners are flying out"</h1>
}
