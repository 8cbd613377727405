stet 56 sha384:658c0ceddce032c2ec93ad0d6c2df790ca35b82e3f3ce2910de0543e517042ed50e513aa28f6096ac7d51be6bb79e9c1

// The sites that the page may load from or send to. It checks each address against this as it runs (stet doc NEEDS, Pages).
limits site
  may connect to self

  // No screen can look past the reader's own bookmarks.
  only site/src/library may use site/src/catalog.stet
  only site/src/reader may use site/src/series.Series.glimpse
  only site/src/library may use site/src/reader.Reader.survey

  // Only the controls that are there for it can move a bookmark, or opt her in or out of a warning.
  only site/src/bookmark may use site/src/library.step_to, site/src/library.leap_to
  only site/src/bookmark may use site/src/library.finish_episode
  only site/src/shelf may use site/src/library.add_sample, site/src/library.take_off_shelf
  only site/src/shelf may use site/src/library.put_back
  only site/src/warnings may use site/src/library.add_warning, site/src/library.set_warning
  only site/src/warnings may use site/src/library.set_heads_up

ui site/
