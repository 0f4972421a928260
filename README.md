# cite

Builds the footnotes and the bibliography of a legislative memo, in a full-screen terminal program.
