import ../art/picture { Picture }
import ../game
import ../rules/biography { Relative }
import ../screens
import ../story/words
import ../story/people

// A row of small pictures, each of which leads to its object's biography.
pub view Shelf(heading: Str, objects: [Relative]) {
  if objects.is_empty() { return }
  <div class="shelf" role="group" aria-label={heading}>
    <p class="eyebrow">{heading}</p>
    for relative in objects {
      object = game.ledger.objects.get(relative.object) else continue
      label = "{words.object_names(relative.owners)}, {words.squares(relative.squares)}"
      <button class="plain" data-tip={label} on.click={screens.follow(:object(relative.object))}>
        <Picture kind={object.kind} parts={biography.parts_when_new(game.ledger, relative.object)}/>
        <small aria-hidden="true">
          {relative.owners.map(need => people.of(need.household).name).join(", ")}
        </small>
        <span class="sr-only">{label}</span>
      </button>
    }
  </div>
}
