// Short ways to write values in tests.
import ./protocol { Run, Translation }

pub fn french(document: Size) -> Translation { Translation { document, language: :french } }

pub fn run_at(offset: Size, documents: [Size]) -> Run {
  Run { offset, entries: documents.map(document => french(document)) }
}
