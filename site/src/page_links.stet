// The links below a list that's shown a page at a time, newest first.
pub view PageLinks(address: Href, before: Text?, next: Text?) {
  if before is not none or next is not none {
    <nav class="row" aria-label="Pages">
      if before is not none { <a href={address}>"Newest"</a> }
      if next is some(cursor) { <a href="{address}?before={cursor}">"Older"</a> }
    </nav>
  }
}
