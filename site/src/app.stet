// A correction sheet for the first parts out of an injection mold.
import ./views/corrections { Corrections }

view Page() {
  <main class="flow"><Corrections/></main>
}
