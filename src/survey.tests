import ./samples { noise, survey_of, with_byte_changed, zeros }

test "a survey marks the pages that have content" {
  survey = survey_of(zeros(63 * 4096) + noise(2 * 4096) + zeros(4096) + noise(100))
  expect survey.size == 66 * 4096 + 100 and survey.page_count() == 67
  for page in 0..200 { expect survey.is_content(page) == [63, 64, 66].has(page) }
}

test "a survey doesn't depend on how the file was cut into chunks" {
  installer = noise(each(0, 1, block_bytes, 2 * block_bytes + 1))
  var surveyor = Surveyor()
  for chunk in installer.chunks(each(1_000, block_bytes)) { surveyor.add(chunk) }
  expect surveyor.survey() == survey_of(installer)
}

test "files are similar by their size or by shared content, but not by shared padding" {
  installer = zeros(block_bytes) + noise(block_bytes)
  survey = survey_of(installer)
  expect survey.is_similar_to(survey_of(with_byte_changed(installer, block_bytes)))
  expect survey.is_similar_to(survey_of(installer + zeros(2 * block_bytes)))
  expect not survey.is_similar_to(survey_of(zeros(4 * block_bytes)))
}
