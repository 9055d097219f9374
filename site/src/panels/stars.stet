pub view Stars(earned: Int) {
  <span class="stars" role="img" aria-label="{earned} of 3 stars">
    "{"★".repeat(earned)}{"☆".repeat(3 - earned)}"
  </span>
}
