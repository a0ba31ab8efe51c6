// Lists whatever scrolls sideways, and any word that's shrunk, split, cut off or covered.
(font => {
  const faults = new Set(), style = getComputedStyle, root = document.documentElement
  const name = it => it.localName + [...it.classList].map(word => "." + word).join("")
  const overlap = (a, b) =>
    Math.min(a.right, b.right) - Math.max(a.left, b.left) > 1 && Math.min(a.bottom, b.bottom) - Math.max(a.top, b.top) > 1
  const front = document.querySelector("dialog[open]") ?? document.body
  const showing = selector => [...front.querySelectorAll(selector)].filter(it => it.checkVisibility() && !it.closest(".sr-only"))

  for (const it of [root, front, ...showing("*")]) {
    const clips = it == root || style(it).overflowX != "visible"
    if (clips && it.scrollWidth > it.clientWidth) faults.add(`${name(it)} is too wide`)
  }

  const pen = new OffscreenCanvas(1, 1).getContext("2d")
  for (const list of showing("select")) {
    const { fontWeight, fontSize, fontFamily, paddingLeft, paddingRight } = style(list)
    const room = list.clientWidth - parseFloat(paddingLeft) - parseFloat(paddingRight)
    pen.font = `${fontWeight} ${fontSize} ${fontFamily}`
    if ([...list.options].some(option => pen.measureText(option.text).width > room)) faults.add("the list cuts off a unit")
  }

  const words = []
  for (const owner of showing(":not(option, textarea)")) {
    for (const node of [...owner.childNodes].filter(node => node instanceof Text)) {
      for (const { 0: text, index } of node.data.matchAll(/[^\s-]+/g)) {
        const range = new Range()
        range.setStart(node, index)
        range.setEnd(node, index + text.length)
        if (range.getClientRects().length > 1) faults.add(`"${text}" is split`)
        // A line's box is taller than its letters.
        const { left, right, top, bottom, height } = range.getBoundingClientRect()
        words.push({ text, owner, left, right, top: top + height / 6, bottom: bottom - height / 6 })
      }
    }
  }

  const things = showing("button, select, svg, canvas, i").map(it => [it, it.getBoundingClientRect()])
  for (const word of words) {
    const fault = what => faults.add(`"${word.text}" in ${name(word.owner)} ${what}`)
    if (parseFloat(style(word.owner).fontSize) < 0.63 * font) fault("is shrunk")
    if (word.left < 0 || word.right > root.clientWidth) fault("is off the screen")
    if (words.some(other => other != word && overlap(word, other))) fault("is under other words")
    const isOnTop = style(word.owner).position == "absolute"
    for (const [it, box] of things) if (!isOnTop && !it.contains(word.owner) && overlap(word, box)) fault(`is under ${name(it)}`)

    let scrolls = false
    for (let it = word.owner; it != document.body; it = it.parentElement) {
      scrolls ||= /auto|scroll/.test(style(it).overflowY)
      if (!it.matches("button, dialog, .player, .slip, .entry, .diagram, .point, .tag")) continue
      const box = it.getBoundingClientRect(), [right, below] = [box.right - word.right, box.bottom - word.bottom]
      if (word.left < box.left || right < 0 || (!scrolls && (word.top < box.top || below < 0))) fault(`runs out of ${name(it)}`)
      if (it.matches(".player") && (right + below) / Math.SQRT2 < 1.1 * font + 1) fault("is under the turned corner")
    }
  }

  if (parseFloat(style(root).fontSize) != font) faults.add("the page has its own size of text")
  return [...faults]
})
