# Custom Sea Time Counters

An HTTP service where a crew agency defines its own counters of sea time. See SPEC.md.
