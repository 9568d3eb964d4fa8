# A Tune From a Glide

A web page, written in Stet, that turns a sketched flight into a melody. SPEC.md has the brief.
