// Each company has a color, which goes by its place among the partners.

pub view CompanyName(name: Str, position: Int, is_own: Bool = false) {
  <span class="company company-{position}">
    {name}
    if is_own { " " <small class="badge">"You"</small> }
  </span>
}
