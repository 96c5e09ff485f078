// What a moderator is shown of a post's message.
import json { Json }
import extra/mime
import ./parts

// What a message says. It has every version of the text, since they needn't agree, and mail
// programs differ in which they show.
pub data Content { text: Text, html: Text, attachments: List<Attachment> }
pub Content is Json
pub data Attachment { name: Text?, content_type: Text, size: Int }

// Takes the bytes of a post that's been held, whose structure was checked as it came in. Each part
// is shown as text, or listed as an attachment, or both. The library's `body_parts` won't do, since
// it picks one version.
pub fn content_of(bytes: [u8]) -> Content {
  (mail, _) = mime.parse(bytes, parts.limits)
  var text = List<Text>(), html = List<Text>(), attachments = List<Attachment>()
  _ = parts.visit_all(mail, part => {
    if part.is_multipart and not part.parts.is_empty() { return }

    (name, content_type) = (part.headers.file_name(), part.headers.content_type())
    is_shown = parts.is_shown(part.headers)
    if is_shown {
      edit shown = if content_type == "text/html" { html } else { text }
      shown.push(part.text_lossy())
    }

    if not is_shown or name is not none {
      attachments.push(Attachment { name, content_type, size: part.decoded_body_lossy().size })
    }
  })

  Content { text: text.join("\n"), html: html.join("\n"), attachments }
}
