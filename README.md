# Benchmark Step Finder

A TCP server that collects noisy benchmark timings. SPEC.md says what it's for.

    stet build
    tmp/main --listen 127.0.0.1:7070 --data data

A request is one line. `RUN machine benchmark revision id nanoseconds` records a timing.
