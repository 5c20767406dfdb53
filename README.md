# Quarantine for Related Ads

An HTTP store of advertisement bundles that traces a bad ad to its unusual files, and holds other
bundles that contain them.
