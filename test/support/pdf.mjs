// Reads just enough of the PDFs that Chromium writes. Places are in mm from a page's bottom left.
import { inflateSync } from "node:zlib";

const perPoint = 25.4 / 72;

// Each page has its size, its text, and its straight lines. A line has its two ends as they were
// `drawn`, the `length` that it has on paper, and the boxes that it's cut to, outermost first.
export function pagesOf(pdf) {
  const found = pdf.toString("latin1").matchAll(/(\d+) 0 obj\n(.*?)\nendobj/gs);
  const objects = new Map([...found].map(it => [it[1], it[2]]));
  const streamOf = id => inflateSync(Buffer.from(objects.get(id).split(/stream\n(.*)/s)[1], "latin1")).toString("latin1");
  const lettersIn = font => lettersOf(streamOf(objects.get(font.slice(2)).match(/ToUnicode (\d+)/)[1]));
  return [...objects.values()].filter(it => it.includes("/Type /Page\n")).map(page => {
    const [width, height] = page.match(/MediaBox \[0 0 (\S+) (\S+)\]/).slice(1).map(it => it * perPoint);
    return { width, height, ...read(streamOf(page.match(/Contents (\d+)/)[1]), lettersIn) };
  });
}

function lettersOf(table) {
  const letters = new Map();
  for (const row of table.split("endcodespacerange")[1].match(/^<.*>$/gm)) {
    const codes = row.match(/\w+/g).map(it => parseInt(it.slice(0, 4), 16));
    for (let code = codes[0]; code <= codes.at(-2); code++) {
      letters.set(code, String.fromCharCode(codes.at(-1) + code - codes[0]));
    }
  }

  return letters;
}

// Nothing that's measured is turned, so a transform is just a scale and a shift each way.
function read(commands, lettersIn) {
  let state = { scale: [perPoint, perPoint], shift: [0, 0], clips: [] }, text = "", letters, box, pen;
  const saved = [], lines = [];
  const onPaper = place => place.map((it, axis) => it * state.scale[axis] + state.shift[axis]);
  for (const words of commands.split("\n").map(it => it.split(" "))) {
    const numbers = words.slice(0, -1).map(Number);
    switch (words[0] === "W*" ? "clip" : words.at(-1)) {
      case "q": saved.push({ ...state }); break;
      case "Q": state = saved.pop(); break;
      case "cm":
        state.shift = onPaper(numbers.slice(4));
        state.scale = [state.scale[0] * numbers[0], state.scale[1] * numbers[3]];
        break;
      case "re": {
        const [x, y, width, height] = numbers, [left, top] = onPaper([x, y]), [right, bottom] = onPaper([x + width, y + height]);
        box = { left, top, right, bottom };
        break;
      }
      case "clip": state.clips = [...state.clips, box]; break;
      case "m": pen = numbers; break;
      case "l": {
        const [from, to] = [onPaper(pen), onPaper(numbers)];
        lines.push({ drawn: [...pen, ...numbers], from, length: Math.hypot(to[0] - from[0], to[1] - from[1]), clips: state.clips });
        pen = numbers;
        break;
      }
      case "Tf": letters = lettersIn(words[0]); break;
      case "Tj": text += words.at(-2).match(/\w{4}/g).map(it => letters.get(parseInt(it, 16))).join(""); break;
      case "ET": text += "\n"; break;
    }
  }

  return { text, lines };
}
