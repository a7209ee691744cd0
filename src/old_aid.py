"""The Python side of old_aid.stet."""

import reading_aid
from stet import Extraction, Heading, Paragraph


def extract(document, styles, heading_words):
    preamble, paragraphs = reading_aid.extract_paragraphs(document, heading_words)
    return Extraction(
        preamble,
        [
            Paragraph(
                label=paragraph.label,
                is_bracketed=paragraph.is_bracketed,
                text=paragraph.text,
                label_end=len(paragraph.text[: paragraph.label_end].encode()),
                guessed_level=reading_aid.guess_level(paragraph, styles),
                heading=paragraph.heading and Heading(*paragraph.heading),
            )
            for paragraph in paragraphs
        ],
    )
