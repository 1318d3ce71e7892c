// Oranges that show what an amount of one defect looks like.
import ../rules/grading { Defect, Fruit }
import ../words { measure, percent }
import ./orange { Orange }

pub view Specimen(
  fruit: Fruit,
  defect: Defect,
  title: Str,
  children: view() = view() {},
  size: Size = 260,
) {
  amount = "{percent(fruit.amount(defect))} {measure(defect)}"

  <figure class="specimen">
    <Orange fruit={fruit} size={size} label="{title}: {amount}"/>
    <figcaption><strong>{title}</strong><span>{amount}</span>children()</figcaption>
  </figure>
}

pub view PatternSwitch(edit is_scattered: Bool) {
  <div class="segmented" role="group" aria-label="How the marks fall">
    <button aria-pressed={not @is_scattered} on.click={@is_scattered = false}>"One patch"</button>
    <button aria-pressed={@is_scattered} on.click={@is_scattered = true}>"Scattered spots"</button>
  </div>
}
