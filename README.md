# Recorded Run Debugger

A TCP server that steps forward and backward through a recorded program trace. SPEC.md describes it.
