# The Wording in Force

A UDP server that tells an inspector the building code text that governs a permit.
