// Draws an annotated passage as an SVG picture, on standard output. It takes the page's width as
// an argument.

import arctags { Anchor, Break, Extent, Layout, Length, Mark, Point, Rect, Relation, Span }
import markup

const paragraphs: List<Text> = [
  "Ada Lovelace wrote a program for the Analytical Engine in 1843 , but she never saw it run .",
  "Its inventor , Charles Babbage , built only a part .",
]

const punctuation: List<Text> = [",", "."]

// The tags that mark names, which are kept whole.
const name_tags: List<Text> = ["Person", "Machine"]

const tags: List<(Int, Int, Text)> = [
  (0, 1, "Person"),
  (7, 8, "Machine"),
  (10, 10, "Date"),
  (13, 13, "Pronoun"),
  (16, 16, "Pronoun"),
  (3, 8, "noun phrase"),
  (5, 8, "prepositional phrase"),
  (13, 17, "clause"),
  (19, 19, "Pronoun"),
  (22, 23, "Person"),
]

const links: List<(Anchor, Anchor, Text)> = [
  (:token(2), :span(0), "subject"),
  (:token(2), :token(4), "object"),
  (:token(4), :token(3), "determiner"),
  (:token(4), :span(1), "purpose"),
  (:token(2), :span(2), "time"),
  (:token(15), :span(3), "subject"),
  (:token(15), :token(14), "negation"),
  (:token(15), :token(17), "complement"),
  (:token(17), :span(4), "subject"),
  (:span(3), :span(0), "refers to"),
  (:span(4), :token(4), "refers to"),
  (:token(25), :token(20), "subject"),
  (:token(20), :span(9), "named"),
  (:token(25), :token(28), "object"),
  (:span(8), :span(1), "refers to"),
]

const margin = 16
const arc_colors: List<Text> = ["#1d4ed8", "#b91c1c", "#047857", "#7e22ce", "#0e7490"]

// In a monospace font, a character is 0.6 of the font's size wide. A real program asks its font.
fn measure_word(word: Str) -> Extent { Extent { width: word.char_count() * 12, height: 24 } }
fn measure_label(label: Str) -> Extent { Extent { width: label.char_count() * 7 + 8, height: 15 } }

fn main() -> u8 {
  width = Length.of((Env.args().first() else "640").to_int() else -1) else {
    Log.line("the page's width has to be a whole number, such as 640")
    return 2
  }

  Console.print(annotated(width).xml())
  0
}

fn annotated(page_width: Length) -> Html { picture(laid_out(page_width), all_words(), page_width) }

fn all_words() -> List<Str> { paragraphs.flat_map(paragraph => paragraph.words().list()) }

fn laid_out(page_width: Length) -> Layout {
  var tokens = List<Extent>(), breaks = List<Break>()
  for paragraph in paragraphs {
    breaks.push(:paragraph(tokens.size))
    for word in paragraph.words() {
      if punctuation.has(word) { breaks.push(:tight_tie(tokens.size)) }
      tokens.push(measure_word(word))
    }
  }

  spans = tags.map(((first, last, name)) => {
    Span { first, last, label: measure_label(name), keep_whole: name_tags.has(name) }
  })

  relations = links.map(((from, to, name)) => Relation { from, to, label: measure_label(name) })
  arctags.lay_out(tokens, spans, relations, page_width, breaks: breaks)
}

fn picture(page: Layout, words: [Str], page_width: Int) -> Html {
  // The labels go on last, so that they hide any leg that has to pass behind one.
  var strokes = List<Html>(), labels = List<Html>()
  for at, box in page.tokens {
    labels.push(text(words[at], box, size: 20, color: "#111827"))
  }

  for at, bracket in page.brackets {
    strokes.append(outline(bracket, "#b45309"))
    labels.push(label(tags[at].2, bracket.label, color: "#78350f", fill: "#fef3c7"))
  }

  for at, arc in page.arcs {
    color = arc_colors[at % arc_colors.size]
    strokes.append(outline(arc, color))
    strokes.push(arrowhead(arc.to, color))
    labels.push(label(links[at].2, arc.label, color, fill: "white"))
  }

  width = page_width + 2 * margin
  height = page.height + 2 * margin
  """
    <svg xmlns="http://www.w3.org/2000/svg" width="{width}" height="{height}">
    <rect width="{width}" height="{height}" fill="white"/>
    <g transform="translate({margin} {margin})" font-family="monospace" text-anchor="middle">
    {strokes}
    {labels}
    </g>
    </svg>
    """
}

fn outline(mark: Mark, color: Str) -> List<Html> {
  var lines = List<Html>()
  for path in mark.paths() {
    points = path.map(point => "{point.x},{point.y}").join(" ")
    lines.push("<polyline points='{points}' fill='none' stroke='{color}' stroke-width='1.5'/>")
  }

  lines
}

fn arrowhead(tip: Point, color: Str) -> Html {
  points = "{tip.x},{tip.y} {tip.x - 3},{tip.y - 7} {tip.x + 3},{tip.y - 7}"
  "<polygon points='{points}' fill='{color}'/>"
}

// The background stops short of the box's bottom, to leave the stroke under it whole.
fn label(name: Str, box: Rect, color: Str, fill: Str) -> Html {
  width = box.right - box.left
  height = box.bottom - box.top - 1
  letters = text(name, box, size: 11, color: color)
  "<rect x='{box.left}' y='{box.top}' width='{width}' height='{height}' fill='{fill}'/>{letters}"
}

fn text(letters: Str, box: Rect, size: Int, color: Str) -> Html {
  x = (box.left + box.right) / 2
  y = box.bottom - size * 2 / 5
  "<text x='{x}' y='{y}' font-size='{size}' fill='{color}'>{letters}</text>"
}
