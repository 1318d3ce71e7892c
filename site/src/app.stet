import ./rules/grading { Fruit }
import ./views/orange { Orange }

view Page() {
  <main class="flow narrow">
    <Orange fruit={Fruit { scar: 30, seed: 1 }} size={440} label="A scarred orange"/>
  </main>
}
