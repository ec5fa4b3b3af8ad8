// Anyone can take any name, so it's the address that says who a production's manager is.
import ../../share/addresses { caution_about }

// This is a paragraph of its own, so that nothing in a name can run into it.
pub view ManagerAddress(address: Str) {
  <p class="manager-address">
    "The manager signs in as " <b>{address}</b> {caution_about(address)}
  </p>
}
