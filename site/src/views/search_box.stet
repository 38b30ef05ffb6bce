import icons { Icon }

import ../state/finder

pub view SearchBox() {
  <form class="search" role="search" on.submit={finder.step(:forward)}>
    <input
      id="search"
      aria-label="Search"
      placeholder={
        if finder.wanted is :kind(_) { "Showing one kind" } else { "Search, even in folds" }
      }
      autocomplete="off"
      value={finder.words}
      on.input={finder.search(value)}
      on.keydown.escape={finder.search("")}
    />
    if finder.wanted != :nothing {
      <span class="match-count" role="status">"{finder.match_count.with_commas()} found"</span>
      <button
        type="button"
        class="small icon ghost"
        aria-label="Previous match"
        disabled={finder.match_count == 0}
        on.click={finder.step(:back)}
      >
        <Icon name={icons.chevron_up}/>
      </button>
      <button class="small icon ghost" aria-label="Next match" disabled={finder.match_count == 0}>
        <Icon name={icons.chevron_down}/>
      </button>
      <button
        type="button"
        class="small icon ghost"
        aria-label="Clear search"
        on.click={finder.search("")}
      >
        <Icon name={icons.x}/>
      </button>
    }
  </form>
}
