//! Reads and writes YUV4MPEG2, a plain format for decoded video. It stands in for a real decoder.

use std::error::Error;
use std::fs::File;
use std::io::{self, BufRead, BufReader, Read, Write};
use std::path::Path;
use stet_steady::{frame_size, Format, Pixels};

pub type Result<T> = std::result::Result<T, Box<dyn Error>>;

pub struct Reader {
    file: BufReader<File>,
    /// The file's first line, with its newline.
    pub header: String,
    pub format: Format,
    frame: Vec<u8>,
}

impl Reader {
    pub fn open(path: &Path) -> Result<Reader> {
        let mut file =
            BufReader::new(File::open(path).map_err(|e| format!("{}: {e}", path.display()))?);
        let header = read_line(&mut file)?;
        let format = parse_header(&header)?;
        Ok(Reader { file, header, frame: vec![0; frame_size(&format)?], format })
    }

    pub fn next_frame(&mut self) -> Result<Option<&[u8]>> {
        match read_line(&mut self.file)?.as_str() {
            "" => return Ok(None),
            line if line.starts_with("FRAME") => {}
            _ => return Err("a frame doesn't start with FRAME".into()),
        }
        self.file.read_exact(&mut self.frame).map_err(|e| format!("can't read a frame: {e}"))?;
        Ok(Some(&self.frame))
    }
}

/// The limit keeps a file of some other kind from being read whole.
fn read_line(file: &mut impl BufRead) -> Result<String> {
    let mut line = Vec::new();
    file.take(4096).read_until(b'\n', &mut line)?;
    Ok(String::from_utf8_lossy(&line).into_owned())
}

fn parse_header(header: &str) -> Result<Format> {
    let fields = header.strip_prefix("YUV4MPEG2 ").ok_or("this isn't a .y4m file")?;
    let field = |tag: char| fields.split_whitespace().find_map(|word| word.strip_prefix(tag));
    let needed = |tag: char| field(tag).ok_or(format!("the header has no {tag}"));

    // An interlaced frame is two pictures taken at different times, and a warp would mix them.
    if matches!(field('I'), Some("t" | "b" | "m")) {
        return Err("interlaced video has to be deinterlaced first".into());
    }
    let pixels = match field('C') {
        None | Some("420" | "420jpeg" | "420mpeg2" | "420paldv") => Pixels::I420,
        Some("mono") => Pixels::Gray,
        Some(other) => return Err(format!("C{other} isn't 8-bit 4:2:0 or gray").into()),
    };
    let (frames, seconds) = needed('F')?.split_once(':').ok_or("the frame rate has no colon")?;
    Ok(Format {
        width: needed('W')?.parse()?,
        height: needed('H')?.parse()?,
        pixels,
        frames_per_second: frames.parse::<f64>()? / seconds.parse::<f64>()?,
    })
}

pub fn write_frame(file: &mut impl Write, frame: &[u8]) -> io::Result<()> {
    file.write_all(b"FRAME\n")?;
    file.write_all(frame)
}
