stet 55

// This folder has a user's code, which the scripts in test/ copy into new projects. This file keeps
// that code out of the package, where it wouldn't build.
