# Many Plugins, One Editor

A relay that presents several language plugins to an editor as one.
