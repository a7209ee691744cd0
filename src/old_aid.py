"""The Python side of old_aid.stet."""

import reading_aid
from stet import Extraction, Paragraph


def extract(document, styles):
    preamble, paragraphs = reading_aid.extract_paragraphs(document)
    return Extraction(
        preamble,
        [
            Paragraph(
                label=paragraph.label,
                is_bracketed=paragraph.is_bracketed,
                text=paragraph.text,
                guessed_level=reading_aid.guess_level(paragraph, styles),
            )
            for paragraph in paragraphs
        ],
    )
