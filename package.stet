stet 56 sha384:658c0ceddce032c2ec93ad0d6c2df790ca35b82e3f3ce2910de0543e517042ed50e513aa28f6096ac7d51be6bb79e9c1

// The sites that the page may load from or send to. It checks each address against this as it runs (stet doc NEEDS, Pages).
limits site
  may connect to self

  // The stored lines have one way in, which is `write`, and app.stet says who may call that. A
  // claim can't say this, since `storage.records` also writes by itself.
  only site/src/state/stored_lines may use Storage.set_file
  only site/src/state/stored_lines may use site/src/state/stored_lines.stet except site/src/state/stored_lines.write, site/src/state/stored_lines.all, site/src/state/stored_lines.is_loading, site/src/state/stored_lines.unstored

ui site/
