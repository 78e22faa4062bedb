import ../rules/floss { Floss }

// A card with thread wound round it. It's as wide as its parent.
pub view Bobbin(floss: Floss) {
  <span class="bobbin" style.color="rgb({floss.red} {floss.green} {floss.blue})"></span>
}
