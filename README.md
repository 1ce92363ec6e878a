# Closing the Field Boundaries

A TCP server that collects the lines that survey crews measure between numbered corner stones.
