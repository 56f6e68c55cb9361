const readme: [u8] = embed "../README.md"

// Whether README.md has a program as a user would write it, followed by what it prints.
pub fn readme_shows(source: [u8], output: [u8]) -> Bool {
  program = source.utf8_lossy().replace("import spectra", "import color/spectra")
  readme.contains("```stet\n{program}```\n```text\n{output.utf8_lossy()}```\n")
}
